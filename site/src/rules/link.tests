import ./assay { Sample }
import ./samples { FullSample, sheet_of }

test "a link gives back its sample" (drawn: FullSample, partial: Sample) {
  sample = each(drawn.sample(), partial)
  expect read(write(sheet_of(sample)))?.sample() == sample
}

test "no part of a link is a link" (drawn: FullSample, partial: Sample) {
  sample = each(drawn.sample(), partial)
  text = write(sheet_of(sample))
  for size in 0..text.size { expect read(text.first_bytes(size)) is none }
}

test "a link with a figure too many, too few or unreadable is refused" {
  figures = "_1_0.1".repeat(9)
  expect read("10{figures}_end") is not none
  for damaged in ["10{figures}_1", "10{figures.first_bytes(50)}", "ten{figures}", "0{figures}"] {
    expect read("{damaged}_end") is none
  }
}

test "a link gives back the switches, and the readable figures behind them" (
  sample: Sample,
  metal: Metal,
  stream: Stream,
) {
  var typed = sheet_of(sample)
  (grade, sent_grade) = each(("1,120%", "1.12"), ("0", "0"), ("", ""), ("n_a", ""), ("101", ""))
  (uncertainty, sent_uncertainty) = each(("0.015", "0.015"), ("0", ""), ("fixed", ""))
  typed.entry(metal, stream) = Entry { grade, uncertainty, is_set_aside: true }

  var wanted = copy typed
  wanted.entry(metal, stream) = Entry {
    grade: sent_grade,
    uncertainty: sent_uncertainty,
    is_set_aside: true,
  }

  expect read(write(typed)) == wanted
}

test "a link is refused if a set-aside grade is fixed or garbled, or another is blank" {
  rest = "_1_0.1".repeat(8)
  expect read("10_aside-blank_blank{rest}_end") is not none
  for damaged in [
    "aside-1_fixed", "aside-x_0.1", "aside-1_x", "aside-_0.1", "blank_0.1", "1_blank",
  ] {
    expect read("10_{damaged}{rest}_end") is none
  }
}

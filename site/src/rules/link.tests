import ./samples { FullSample, sheet_of }

test "a link gives back its sample" (drawn: FullSample) {
  sample = drawn.sample()
  expect read(write(sheet_of(sample)))?.sample() == sample
}

test "no part of a link is a link" (drawn: FullSample) {
  sample = drawn.sample()
  text = write(sheet_of(sample))
  for size in 0..text.size { expect read(text.first_bytes(size)) is none }
}

test "a link with a figure too many, too few or unreadable is refused" {
  figures = "_1_0.1".repeat(9)
  expect read("10{figures}_end") is not none
  for damaged in ["10{figures}_1", "10{figures.first_bytes(50)}", "ten{figures}", "0{figures}"] {
    expect read("{damaged}_end") is none
  }
}

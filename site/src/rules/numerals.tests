import ./figures { grouped, trimmed }

test "a grade takes a point or a comma" {
  for typed in ["0.82", "0,82", ".82", " 0.820 ", "0,82 %"] { expect read_grade(typed) == 0.82 }
  expect read_grade("28.") == 28 and read_grade("100") == 100 and read_grade("0") == 0
}

test "a grade that can't be read says why" {
  expect read_grade(" ") fails Mistake.blank
  expect read_grade("-0.1") fails Mistake.negative
  expect read_grade("0.000001") fails Mistake.too_precise
  expect read_grade("100.00001") fails Mistake.over_100
  expect read_grade("99999999999999999999999") fails Mistake.over_100
  for typed in [".", "1.2.3", "1,000.5", "1e2", "O.8", "1 5", "+1"] {
    expect read_grade(typed) fails Mistake.not_a_number
  }
}

test "an uncertainty is in points, and above zero" {
  expect read_uncertainty("0,015") == 0.015
  expect read_uncertainty("0.0") fails Mistake.zero_uncertainty
  expect read_uncertainty("2%") fails Mistake.relative_uncertainty
}

test "a thousands mark is never taken for a decimal mark" {
  expect read_tonnes("96 000") == 96_000 and read_tonnes("12,5") == 12.5
  for typed in ["96,000", "96.000", "1,200,000"] {
    expect read_tonnes(typed) fails Mistake.not_tonnes
  }
}

// Puts a space before each character whose bit is set.
fn spaced(number: Str, gaps: Int, space: Str) -> Text {
  var typed = ""
  for at in 0..number.size {
    if ((gaps >> at) & 1) == 1 { typed.add(space) }
    typed.push(number[at])
  }

  typed
}

test "of all the ways to space a tonnage, only the page's own is read" {
  space = each(" ", "\u{a0}", "\u{2009}", "\u{202f}")
  (mark, end) = each((".", ""), (",", " \u{a0}"))
  number = "{"123456789".first_bytes(each(1..=9))}{each("", ".", ".25")}"
  (plain, as_written) = (number.replace(".", mark), grouped(number).replace(".", mark))
  for gaps in 0..(1 << plain.size) by 2 {
    typed = spaced(plain, gaps, space)
    if typed == plain or typed == as_written.replace("\u{a0}", space) {
      expect read_tonnes("{end}{typed}{end}") == read_tonnes(plain)
    } else {
      expect read_tonnes("{end}{typed}{end}") fails Mistake.not_tonnes
    }

    if typed != plain {
      expect read_tonnes(spaced(plain, gaps, "{space} ")) fails Mistake.not_tonnes
    }
  }
}

test "a minus sign doesn't hide a stray space, or make one of a good one" {
  expect read_tonnes(each("-100 000", "−96 000", " -5")) fails Mistake.negative
  expect read_tonnes(each("-2500 2400", "- 500")) fails Mistake.not_tonnes
}

test "tonnes have limits" {
  expect read_tonnes("0") fails Mistake.tonnes_out_of_range
  expect read_tonnes("1000000000.01") fails Mistake.tonnes_out_of_range
  expect read_tonnes("1000000000") == 1_000_000_000
}

test "a trimmed number reads back" (grade: Grade, tonnes: FeedTonnes) {
  expect read_grade(trimmed("{grade}")) == grade
  expect read_tonnes(trimmed("{tonnes}")) == tonnes
}

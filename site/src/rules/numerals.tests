test "a grade takes a point or a comma" {
  for typed in ["0.82", "0,82", ".82", " 0.820 ", "0,82 %"] { expect read_grade(typed) == 0.82 }
  expect read_grade("28.") == 28 and read_grade("100") == 100 and read_grade("0") == 0
}

test "a grade that can't be read says why" {
  expect read_grade(" ") fails Mistake.blank
  expect read_grade("-0.1") fails Mistake.negative
  expect read_grade("0.000001") fails Mistake.too_precise
  expect read_grade("100.00001") fails Mistake.over_100
  expect read_grade("99999999999999999999999") fails Mistake.over_100
  for typed in [".", "1.2.3", "1,000.5", "1e2", "O.8", "1 5", "+1"] {
    expect read_grade(typed) fails Mistake.not_a_number
  }
}

test "an uncertainty is in points, and above zero" {
  expect read_uncertainty("0,015") == 0.015
  expect read_uncertainty("0.0") fails Mistake.zero_uncertainty
  expect read_uncertainty("2%") fails Mistake.relative_uncertainty
}

test "a thousands mark is never taken for a decimal mark" {
  expect read_tonnes("96 000") == 96_000 and read_tonnes("12,5") == 12.5
  for typed in ["96,000", "96.000", "1,200,000"] {
    expect read_tonnes(typed) fails Mistake.not_tonnes
  }
}

test "tonnes have limits" {
  expect read_tonnes("0") fails Mistake.tonnes_out_of_range
  expect read_tonnes("1000000000.01") fails Mistake.tonnes_out_of_range
  expect read_tonnes("1000000000") == 1_000_000_000
}

test "a trimmed number reads back" (grade: Grade, tonnes: FeedTonnes) {
  expect read_grade(trimmed("{grade}")) == grade
  expect read_tonnes(trimmed("{tonnes}")) == tonnes
}

expect trimmed("100.00000") == "100" and trimmed("0.08500") == "0.085" and trimmed("90") == "90"

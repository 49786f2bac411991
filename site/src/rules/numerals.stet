// Reads numbers as people type them. A Chilean lab writes 0,82 and its software writes 0.82, so
// either is a decimal mark, and neither ever separates thousands.
import ./assay { FeedTonnes, Grade, Percent, Tonnes, Uncertainty }

pub table Mistake      | advice: Str {
  blank                | "is empty."
  not_a_number         | "isn't a number. Write it like 0.82 or 0,82."
  negative             | "can't be negative."
  too_precise          | "can have at most 5 decimals."
  over_100             | "can't be more than 100%."
  zero_uncertainty     | "has to be more than 0. To hold the grade still, mark it as fixed."
  relative_uncertainty | "is in percentage points, with no % sign. 2% of a grade of 0.8 is 0.016."
  not_tonnes           | "should be written like 96000, 96\u{a0}000 or 12.5, with at most 2 decimals. Only a space can mark thousands."
  tonnes_out_of_range  | "has to be from 0.01 to 1\u{a0}000\u{a0}000\u{a0}000."
}

fn is_digits(text: Str) -> Bool { text.bytes.all(byte => byte.is_digit()) }

// A number as it's typed, taken apart at its sign and its decimal mark. The parts may hold
// anything.
data Numeral { is_negative: Bool, whole: Text, fraction: Text }

fn take_apart(typed: Str) -> Numeral fails Mistake {
  text = typed.trim().replace(",", ".")
  if text.is_empty() { fail Mistake.blank }
  unsigned = text.strip_prefix("-") else text.strip_prefix("−") else text
  (whole, fraction) = unsigned.cut('.')
  Numeral { is_negative: unsigned.size < text.size, whole, fraction: fraction else "" }
}

// Returns a count of the last place, so "1,5" is 150 with two places.
fn Numeral.units(self, places: Int) -> Int fails Mistake {
  if @is_negative { fail Mistake.negative }
  digits = "{@whole}{@fraction}"
  if digits.is_empty() or not is_digits(digits) { fail Mistake.not_a_number }
  if @fraction.size > places { fail Mistake.too_precise }

  // A number that's too long for an Int is beyond every limit too.
  "{@whole}{@fraction.pad_end(places, '0')}".to_int() else Int.max_value()
}

// A space inside a number that doesn't mark thousands may be what parts two numbers.
fn Numeral.has_stray_space(self) -> Bool {
  if @fraction.has(' ') { return true }
  groups = @whole.split(' ').list()
  groups.size > 1 and not (1 <= groups[0].size <= 3 and groups[1..].all(it => it.size == 3))
}

pub fn read_grade(typed: Str) -> Grade fails Mistake {
  text = typed.trim()
  units = take_apart(text.strip_suffix("%") else text).units(Percent.places)
  Grade.of(Percent.units(units)) else fail Mistake.over_100
}

pub fn read_uncertainty(typed: Str) -> Uncertainty fails Mistake {
  // "2%" could mean two points or a fiftieth of the grade, so the sign isn't accepted here.
  if typed.contains("%") { fail Mistake.relative_uncertainty }
  Uncertainty.of(read_grade(typed)) else fail Mistake.zero_uncertainty
}

// Makes each no-break, thin or narrow no-break space an ordinary one.
fn with_plain_spaces(number: Str) -> Text {
  number.replace("\u{a0}", " ").replace("\u{2009}", " ").replace("\u{202f}", " ")
}

pub fn read_tonnes(typed: Str) -> FeedTonnes fails Mistake {
  var number = take_apart(with_plain_spaces(typed))
  if number.has_stray_space() { fail Mistake.not_tonnes }
  number.whole = number.whole.replace(" ", "")
  units = number.units(Tonnes.places) catch mistake {
    fail if mistake is :not_a_number | :too_precise { Mistake.not_tonnes } else { mistake }
  }

  FeedTonnes.of(Tonnes.units(units)) else fail Mistake.tonnes_out_of_range
}

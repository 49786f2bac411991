// How numbers are written on the page, in the CSV and in links.
import ./adjustments { Adjustment, FinePercent }
import ./assay { Metal, Percent, Stream }
import ./split { Split }

// Drops the zeros that end a decimal, so "28.40000" becomes "28.4".
pub fn trimmed(number: Str) -> Text {
  var size = number.size
  if number.has('.') {
    while number[size - 1] == '0' { size -= 1 }
    if number[size - 1] == '.' { size -= 1 }
  }

  number.first_bytes(size)
}

// Sets off the thousands before the point by a space that never breaks a line.
pub fn grouped(number: Str) -> Text { number.with_commas().replace(",", "\u{a0}") }

pub fn ungrouped(number: Str) -> Text { number.replace("\u{a0}", "") }

pub fn points(percent: Percent) -> Text { trimmed("{percent}") }

// A split has two decimals, and more if it's so near an end that it would look like 0% or 100%.
pub fn split_percent(fraction: F64, least_places: Int = 2) -> Text {
  var places = 2, to_end = min(fraction, 1.0 - fraction) * 100.0
  while 0.0 < to_end < 0.9999 and places < 7 {
    places += 1
    to_end *= 10.0
  }

  places = max(places, least_places)

  // The nudge rounds an exact half upward, as the tallies do.
  nudge = min(1e-11, F64(10).powi(-places - 3))
  "{(fraction * 100.0 + nudge).to_fixed(places)}%"
}

// An inferred grade has three significant digits, and at most five decimals.
pub fn inferred(grade: F64) -> Text {
  if grade == 0.0 { return "0" }

  // The nudge rounds an exact half upward.
  nudged = grade * (1.0 + 1e-14)
  var places = 5
  while places > 0 and nudged * F64(10).powi(places) >= 999.5 { places -= 1 }
  nudged.to_fixed(places)
}

// Enough decimals that no two different splits are written alike.
pub fn places_to_tell_apart(splits: [Split]) -> Int {
  var places = 2
  for split in splits {
    for other in splits {
      if split.is_same(other) { continue }
      apart = 100.0 * (split.fraction() - other.fraction()).abs()
      places = max(places, (1.5 / apart).log10().ceil().to_int_clamped(0, 13))
    }
  }

  places
}

// Gives a true minus sign or a plus sign to a number, unless all its digits are zeros.
fn signed(number: Str) -> Text {
  size = number.strip_prefix("-") else number
  if size.bytes.all(byte => byte is '0' | '.') { return size }
  if number.starts_with("-") { "−{size}" } else { "+{size}" }
}

pub fn signed_sigmas(sigmas: F64) -> Text { "{signed(sigmas.to_fixed(2))}σ" }

// The size of a move that did happen, which is never given as nothing.
pub fn distance(it: Adjustment) -> Text {
  if it.microsigmas.abs() < 5000 { "less than 0.01" } else { it.sigmas().abs().to_fixed(2) }
}

fn places_in(percent: Percent) -> Int { points(percent).cut('.').1?.size else 0 }

// An adjusted grade has two more places than its reading. A fixed one looks just as it did.
fn shown_places(it: Adjustment) -> Int {
  places = places_in(it.reading.grade)
  max(places, places_in(it.reading.uncertainty else return places)) + 2
}

fn rounded(it: Adjustment) -> FinePercent {
  it.adjusted.round(shown_places(it), :half_even) else panic("a grade is at most 100")
}

fn with_places(number: FinePercent, places: Int) -> Text { F64(number).to_fixed(places) }

pub fn adjusted(it: Adjustment) -> Text { with_places(rounded(it), shown_places(it)) }

// The move is taken from the rounded grade, so that measured plus moved is adjusted on the page
// too.
pub fn moved(it: Adjustment) -> Text {
  signed(with_places(rounded(it) - it.measured(), shown_places(it)))
}

pub fn measurement(metal: Metal, stream: Stream) -> Text { "{metal.label} in the {stream.name}" }

expect trimmed("100.00000") == "100" and trimmed("0.08500") == "0.085" and trimmed("90") == "90"

expect signed("-0.00") == "0.00" and signed("-0.10") == "−0.10" and signed("10") == "+10"

test split_percent {
  0.0257952 => "2.58%"
  0.01      => "1.00%"
  0.000312  => "0.0312%"
  0.99999   => "99.99900%"
  0.02585   => "2.59%"
  0.0       => "0.00%"
}

test inferred {
  0.77243  => "0.772"
  0.02654  => "0.0265"
  3.5      => "3.50"
  2.675    => "2.68"
  28.44    => "28.4"
  0.9995   => "1.00"
  0.99949  => "0.999"
  99.96    => "100"
  100.0    => "100"
  0.000123 => "0.00012"
  0.000004 => "0.00000"
  0.0      => "0"
}

// How numbers are written on the page.
import ./assay { Percent }
import ./numerals { trimmed }

pub fn points(percent: Percent) -> Text { trimmed("{percent}") }

// A split has two decimals, and more if it's so near an end that it would look like 0% or 100%.
pub fn split_percent(fraction: F64) -> Text {
  var places = 2, to_end = min(fraction, 1.0 - fraction) * 100.0
  while 0.0 < to_end < 0.9999 and places < 7 {
    places += 1
    to_end *= 10.0
  }

  "{(fraction * 100.0).to_fixed(places)}%"
}

test split_percent {
  0.0257952 => "2.58%"
  0.01      => "1.00%"
  0.000312  => "0.0312%"
  0.99999   => "99.99900%"
  0.0       => "0.00%"
}

import ./samples { all_loose, balanced, sample_of, sheet_of, with_aside }
import ./stories { joint_estimate }

// The flags for a full sheet, once these grades are set aside.
fn described(full: Sample, aside: u16) -> List<Text> {
  (typed, found) = (sheet_of(full), balanced(with_aside(full, aside)))
  for_answer(typed, found, joint_estimate(found)).map(it => it.describe(typed))
}

test "set-aside grades are flagged in the sheet's order, between the lab's flags and poorly known" {
  full = sample_of(all_loose(9, 3, 1), all_loose(2, 3, 1, each: 50), all_loose(2, 30, 10))
  expect described(full, 0b001_000_011) == [
    "Copper is out of range. At 9%, the feed is richer than both of its products (3% and 1%).",
    "Molybdenum is out of range. At 2%, the feed is leaner than both of its products (30% and 10%).",
    "Copper is left out.",
    "Molybdenum in the feed is set aside, and inferred as 20.0%. Its 95% range is 10.0% to 30.0%.",
    "The split is poorly known. Anything from 0.00% to 100.00% fits these assays.",
  ]
}

test "an inferred grade counts toward a stream that's too full" {
  full = sample_of(all_loose(9, 1, 1), all_loose(3, 21, 1, each: 0.00001), all_loose(0, 0, 0))
  expect described(full, 0b111_000_010)[1..3] == [
    "Once adjusted, the three metals in the concentrate weigh more than the whole of it, so this answer can't be right.",
    "Copper in the concentrate is set aside, and inferred as 81.0%. Its 95% range is 78.4% to 83.6%.",
  ]
}

// A grade that's been inferred, and how far it could be off.
import ./assay { Metal, Readings, Stream }
import ./balance { Balance }
import ./flow
import ./split { Split }
import ./stories { Estimate }

const sigmas_for_95 = 1.96

// The grades are in percent. The range is a 95% one, and there's none only if the grade is exact:
// fixed grades set the split, and the metal's other two are fixed as well.
pub data Inferred { metal: Metal, stream: Stream, grade: F64, range: (F64, F64)? }

// This is read back from the balanced flow.
pub fn grade(balance: Balance, metal: Metal, stream: Stream) -> F64? {
  claim (result is none) == (balance.sample.readings(metal).to_infer() != some(stream))

  if balance.sample.readings(metal).to_infer() != some(stream) { return none }
  held = (balance.flow(metal) else never).amount(stream)
  F64(held) / F64(flow.amount(1, balance.split.parts(stream)))
}

// A product that's this share of the ore makes up the difference between the feed and the other.
fn product_grade(feed: F64, other: F64, share: F64) -> F64 {
  // A range can end where the share is nothing, and there any difference is infinite.
  if feed == other { feed } else { other + (feed - other) / share }
}

// What the set-aside grade would be at another split, held within 0% and 100%.
fn grade_at(readings: Readings, split: F64) -> F64 {
  known = Stream.all.map(stream => readings.reading(stream).map(it => F64(it.grade)))
  unheld = match known {
    [none, some(rich), some(poor)] => poor + split * (rich - poor)
    [some(feed), none, some(poor)] => product_grade(feed, poor, split)
    [some(feed), some(rich), none] => product_grade(feed, rich, 1.0 - split)
    else => panic("just one grade is set aside")
  }

  unheld.clamp(0.0, 100.0)
}

// The standard deviation that the other two grades give the set-aside one, at this split.
fn deviation(readings: Readings, stream: Stream, split: Split) -> F64 {
  variance = Stream.all.sum(other => {
    uncertainty = readings.reading(other)?.uncertainty else return 0.0
    (F64(uncertainty) * F64(split.parts(other))).powi(2)
  })

  variance.sqrt() / F64(split.parts(stream))
}

// The split's error and the other two grades' are independent, so they add as squares.
fn range_of(readings: Readings, grade: F64, spread: F64, joint: Estimate) -> (F64, F64)? {
  are_others_fixed = Stream.all.all(stream => readings.reading(stream)?.uncertainty is none)
  if joint.is_set_by_fixed_grades() and are_others_fixed { return none }

  (a, b) = (grade_at(readings, joint.low), grade_at(readings, joint.high))
  (low, high) = (min(a, b), max(a, b))
  margin = sigmas_for_95 * spread
  (max(low - widening(grade - low, margin), 0.0), min(high + widening(high - grade, margin), 100.0))
}

// How much further out an end goes, if it's this far from the grade. With no margin that's exactly
// nothing, so rounding can't change the end's digits.
fn widening(distance: F64, margin: F64) -> F64 { distance.hypot(margin) - distance }

pub fn of_metal(balance: Balance, metal: Metal, joint: Estimate) -> Inferred? {
  claim result?.stream == balance.sample.readings(metal).to_infer()
  claim if result is some(it) { it.metal == metal }

  // A grade goes without a range only if nothing that it's worked out from is in any doubt.
  claim if result is some(it) {
    (it.range is none)
      == (joint.is_set_by_fixed_grades()
        and (every stream: Stream {
          balance.sample.readings(metal).reading(stream)?.uncertainty is none
        }))
  }

  readings = balance.sample.readings(metal)
  stream = try readings.to_infer()
  found = grade(balance, metal, stream) else never
  spread = deviation(readings, stream, balance.split)
  Inferred { metal, stream, grade: found, range: range_of(readings, found, spread, joint) }
}

// The splits that the fixed readings leave open. Three fixed readings of one metal leave a single
// split, and two can rule out a stretch, because the third can't go below 0% or above 100%.
import ./assay { Assay, Readings, Sample }
import ./flow { can_balance }
import ./split { Split, all_concentrate, all_waste }

pub data Span { low: Split, high: Split } where low.is_at_most(high)

pub const every_split = Span { low: all_waste, high: all_concentrate }

pub fn Span.has(self, split: Split) -> Bool { @low.is_at_most(split) and split.is_at_most(@high) }

pub fn Span.is_one_split(self) -> Bool { @high.is_at_most(@low) }

pub fn Span.is_everything(self) -> Bool { @has(all_waste) and @has(all_concentrate) }

// Returns the split in the span that's nearest to this one.
pub fn Span.nearest(self, split: Split) -> Split {
  claim @has(result)
  claim if @has(split) { result == split }

  if not @low.is_at_most(split) {
    @low
  } else if not split.is_at_most(@high) {
    @high
  } else {
    split
  }
}

spec fn holds(span: Span?, split: Split) -> Bool { span is some(open) and open.has(split) }

fn overlap(first: Span?, second: Span?) -> Span? {
  claim every split: Split {
    holds(result, split) == (holds(first, split) and holds(second, split))
  }

  (a, b) = (try first, try second)
  low = if a.low.is_at_most(b.low) { b.low } else { a.low }
  high = if a.high.is_at_most(b.high) { a.high } else { b.high }
  if low.is_at_most(high) { Span { low, high } } else { none }
}

// A difference between two grades, in the units of a Percent.
type Difference = Int where -10_000_000 <= it <= 10_000_000

// The splits at which a straight line isn't below zero, given its heights at 0% and 100%.
fn not_below_zero(start: Difference, end: Difference) -> Span? {
  claim every split: Split {
    holds(result, split) == (start * (split.whole - split.part) + end * split.part >= 0)
  }

  if start >= 0 and end >= 0 { return every_split }
  if start < 0 and end < 0 { return none }
  crossing = Split { part: start.abs(), whole: start.abs() + end.abs() }
  if start < 0 {
    Span { low: crossing, high: all_concentrate }
  } else {
    Span { low: all_waste, high: crossing }
  }
}

pub fn open_to_metal(assay: Assay) -> Span? {
  claim every split: Split { holds(result, split) == can_balance(assay, split) }

  Assay { feed, concentrate, waste } = assay
  can_be_rich_enough = not_below_zero(
    (waste.highest() - feed.lowest()).units,
    (concentrate.highest() - feed.lowest()).units,
  )
  can_be_lean_enough = not_below_zero(
    (feed.highest() - waste.lowest()).units,
    (feed.highest() - concentrate.lowest()).units,
  )
  overlap(can_be_rich_enough, can_be_lean_enough)
}

// Only complete metals have a say.
pub fn can_balance_all(sample: Sample, split: Split) -> Bool {
  can_follow(sample.copper, split)
    and can_follow(sample.iron, split)
    and can_follow(sample.molybdenum, split)
}

fn can_follow(readings: Readings, split: Split) -> Bool {
  can_balance(readings.complete() else return true, split)
}

fn open_to(readings: Readings) -> Span? {
  claim every split: Split { holds(result, split) == can_follow(readings, split) }

  open_to_metal(readings.complete() else return every_split)
}

pub fn open_to_all(sample: Sample) -> Span? {
  claim every split: Split { holds(result, split) == can_balance_all(sample, split) }

  copper_and_iron = overlap(open_to(sample.copper), open_to(sample.iron))
  overlap(copper_and_iron, open_to(sample.molybdenum))
}

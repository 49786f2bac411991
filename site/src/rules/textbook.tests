// A slow model of the fit, written from the README. It's here to check the real one, so it calls
// none of the rules, and finds its answer another way. It tries every choice of grades to hold at
// 0% or 100%, moves the rest by the textbook formula, and keeps the cheapest that's within the
// limits. It works in exact fractions, and only its answers are floats.
import big { Integer }
import ./assay { Assay, Reading, Readings }
import ./samples { assay_of, fixed, loose }
import ./split { Split }

// Grades are counted in their last place here.
const per_point = 100_000
const pure_metal = 100 * per_point

// One reading in the sum "concentrate + waste - feed", where it counts `weight` times. It moves
// from `start`, with a standard deviation of `give`, which is 0 if it's fixed or held.
data Term { reading: Reading, weight: Int, start: Int, give: Int }

fn terms(reading: Reading, weight: Int) -> List<Term> {
  as_measured = Term { reading, weight, start: reading.grade.units, give: 0 }
  uncertainty = reading.uncertainty else return [as_measured]
  [
    Term { ..as_measured, give: uncertainty.units },
    Term { ..as_measured, start: 0 },
    Term { ..as_measured, start: pure_metal },
  ]
}

data Fraction { over: Integer, under: Integer }

fn whole(n: Int) -> Integer { Integer.from_int(n) }

fn Fraction.float(self) -> F64 { @over.divide_to_float(@under) else panic("it's over zero") }

fn Fraction.plus_square(self, other: Fraction) -> Fraction {
  (over, under) = (other.over.pow(2), other.under.pow(2))
  Fraction { over: @over.mul(under).add(over.mul(@under)), under: @under.mul(under) }
}

fn Fraction.is_less(self, other: Fraction) -> Bool {
  @over.mul(other.under).compare(other.over.mul(@under)) < 0
}

// One grade after adjustment, in percent, and how many of its uncertainties it moved.
pub data Moved { grade: F64, sigmas: F64 }

// `moved` has the feed, the concentrate and the waste.
pub type Fit { pub readonly moved: List<Moved>, misfit: Fraction }

// Each grade gives up a share of the excess: its weight times its own variance, over the sum's.
fn solve(sum: [Term; 3]) -> Fit? {
  excess = sum.sum(it => it.weight * it.start)
  var variance = whole(0)
  for it in sum { variance = variance.add(whole(it.weight * it.give).pow(2)) }
  if variance.is_zero() {
    if excess != 0 { return none }
    variance = whole(1)
  }

  var moved = List<Moved>(), misfit = Fraction { over: whole(0), under: whole(1) }
  for it in sum {
    given_up = whole(excess).mul_int(it.weight).mul_int(it.give * it.give)
    grade = variance.mul_int(it.start).sub(given_up)
    if grade.sign() < 0 or grade.compare(variance.mul_int(pure_metal)) > 0 { return none }

    sigmas = Fraction {
      over: grade.sub(variance.mul_int(it.reading.grade.units)),
      under: variance.mul_int(it.reading.uncertainty?.units else 1),
    }

    misfit = misfit.plus_square(sigmas)
    percent = Fraction { over: grade, under: variance.mul_int(per_point) }
    moved.push(Moved { grade: percent.float(), sigmas: sigmas.float() })
  }

  Fit { moved, misfit }
}

// The smallest weighted adjustments that balance one metal. There are none if the fixed grades rule
// the split out.
pub fn fit(assay: Assay, split: Split) -> Fit? {
  feeds = terms(assay.feed, -split.whole)
  concentrates = terms(assay.concentrate, split.part)
  wastes = terms(assay.waste, split.whole - split.part)

  // Holding a grade can only cost more, so it's left until it's needed.
  if solve([feeds[0], concentrates[0], wastes[0]]) is some(unheld) { return unheld }

  var best: Fit? = none
  for feed in feeds {
    for concentrate in concentrates {
      for waste in wastes {
        found = solve([feed, concentrate, waste]) else continue
        if best is some(other) and other.misfit.is_less(found.misfit) { continue }
        best = found
      }
    }
  }

  best
}

// It's infinite at a split that the fixed grades rule out.
pub fn cost(assays: [Assay], split: Split) -> F64 {
  assays.sum(assay => fit(assay, split)?.misfit.float() else F64.infinity())
}

// The one grade that's set aside, in percent, from the two-product formula. It may be impossible.
pub fn inferred(readings: Readings, split: Split) -> F64? {
  (all, kept, lost) = (split.whole, split.part, split.whole - split.part)
  known = [readings.feed, readings.concentrate, readings.waste].map(it => it?.grade.units)
  (over, under) = match known {
    [none, some(rich), some(poor)] => (rich * kept + poor * lost, all)
    [some(feed), none, some(poor)] => (feed * all - poor * lost, kept)
    [some(feed), some(rich), none] => (feed * all - rich * kept, lost)
    else => return none
  }

  Fraction { over: whole(over), under: whole(under * per_point) }.float()
}

// That formula is a straight line in each of the other two grades. So its standard deviation comes
// from how far it shifts when each in turn is off by its own uncertainty.
pub fn inferred_deviation(readings: Readings, split: Split) -> F64? {
  all = [readings.feed, readings.concentrate, readings.waste]
  var variance = 0.0
  for i, reading in all {
    uncertainty = reading?.uncertainty else continue
    var off = all.map(it => it.map(_ => fixed(0)))
    off[i] = fixed(uncertainty)
    shift = try inferred(Readings { feed: off[0], concentrate: off[1], waste: off[2] }, split)
    variance += shift * shift
  }

  variance.sqrt()
}

const half = Split { part: 1, whole: 2 }

fn grades(assay: Assay, split: Split) -> List<F64>? {
  fit(assay, split).map(found => found.moved.map(it => it.grade.round_to(9)))
}

test "the model agrees with sums done by hand" {
  expect grades(assay_of(loose(12, 1), loose(10, 2), loose(2, 4)), half) == some([11.0, 12.0, 10.0])
  expect grades(assay_of(loose(1, 1), loose(8.5, 2), loose(1, 4)), half) == some([2.625, 5.25, 0.0])
  expect grades(assay_of(fixed(60), loose(99, 20), fixed(1)), half) is none
}

test "the model isn't misled by rounding, close to 0% and 100%" {
  rich = assay_of(loose(0, 99.04037), fixed(100), fixed(99.99999))
  expect fit(rich, Split { part: 999_999_999, whole: 1_000_000_000 }) is not none

  lean = assay_of(loose(0, 0.00003), loose(0.00002, 0.00004), loose(99.21875, 0.00003))
  expect grades(lean, Split { part: 99, whole: 508_995_147 }) is some(it) and it[1] > 0.000002

  barren = assay_of(fixed(0), loose(0.00001, 3.63238), loose(76.68794, 2.60975))
  expect grades(barren, Split { part: 5, whole: 398_424_369 }) == some([0.0, 0.0, 0.0])
}

import random
import ./assay { Grade, Reading, Sample }
import ./balance { reconcile }
import ./samples {
  all_fixed, all_loose, balanced, fixed, in_full, likely_sample, loose, ordinary, sample_of,
  with_aside,
}
import ./split { Split }
import ./stories { joint_estimate }
import ./textbook

fn copper_in(sample: Sample) -> Inferred {
  found = balanced(sample)
  of_metal(found, :copper, joint_estimate(found)) else panic("it has a grade aside")
}

test "there's no range if fixed grades set the split, and the other two are fixed as well" {
  decided = Sample { ..ordinary, iron: in_full(all_fixed(3, 21, 1)) }
  exact = Readings { feed: none, concentrate: fixed(21), waste: fixed(11) }
  expect copper_in(Sample { ..decided, copper: exact })
    == Inferred { metal: :copper, stream: :feed, grade: 12.0, range: none }

  // The concentrate is a tenth of the ore, so the feed has a tenth of its uncertainty.
  copper = Readings { ..exact, concentrate: loose(21, 1) }
  expect copper_in(Sample { ..decided, copper }).range is some((low, high))
    and low.is_near(11.804, 1e-12)
    and high.is_near(12.196, 1e-12)
}

test "a split's range that reaches 0% and 100% gives real grades at both ends" {
  vague = sample_of(all_loose(2, 3, 1, each: 50), all_loose(2, 3, 1, each: 50), all_fixed(0, 0, 0))
  for (feed, wanted) in [
    (fixed(6), (6.0, 100.0)), (fixed(5), (5.0, 5.0)), (fixed(4), (0.0, 4.0)),
    (loose(6, 5), (0.0, 100.0)),
  ] {
    copper = each(
      Readings { feed, concentrate: none, waste: fixed(5) },
      Readings { feed, concentrate: fixed(5), waste: none },
    )
    expect copper_in(Sample { ..vague, copper }).range == wanted
  }
}

// Where the README puts an end of the range, if the split's own range ends at this split.
fn model_end(readings: Readings, best: Split, end: Split, side: F64) -> F64 {
  [grade, there] = [best, end].map(it => textbook.inferred(readings, it) else panic("one is aside"))
    else panic("there are two")
  d = there.clamp(0.0, 100.0) - grade
  e = 1.96 * (textbook.inferred_deviation(readings, best) else panic("one is aside"))
  (grade + side * (d * d + e * e).sqrt()).clamp(0.0, 100.0)
}

test "an inferred grade and its range are the slow model's" (seed: u64) {
  sample = with_aside(likely_sample(seed), each(1, 2, 4))
  :balanced(found) = reconcile(sample) else return
  it = copper_in(sample)
  expect textbook.inferred(sample.copper, found.split) is some(wanted)
    and it.grade.is_near(wanted, 1e-12)

  (joint, (low, high)) = (joint_estimate(found), it.range else return)
  expect 0.0 <= low <= it.grade + 1e-9 and it.grade - 1e-9 <= high <= 100.0

  // An end lies between two splits that are a billionth to either side, and so does its grade.
  for end in [joint.low, joint.high] {
    if not (1e-6 < end < 1.0 - 1e-6) { continue }
    splits = [Split.nearest(end - 1e-9), Split.nearest(end + 1e-9)]
    expect [(low, -1.0), (high, 1.0)].any(((shown, side)) => {
      (a, b) = (
        model_end(sample.copper, found.split, splits[0], side),
        model_end(sample.copper, found.split, splits[1], side),
      )
      min(a, b) - 1e-12 <= shown <= max(a, b) + 1e-12
    })
  }
}

// The lab misses the true grade by a normal error of the size that it states.
fn honest_reading(edit rng: random.Rng, truth: F64, like: Reading?) -> Reading {
  uncertainty = like?.uncertainty else panic("the ordinary shift has every uncertainty")
  measured = (truth + F64(uncertainty) * rng.normal()) * 100_000.0
  loose(Grade.units(measured.round().to_int_clamped(0, 10_000_000)), uncertainty)
}

// The ordinary shift's products, and the feed that they blend to at a split of 2.6%.
fn true_grades(metal: Metal) -> [F64; 3] {
  assay = ordinary.assay(metal) else panic("it's complete")
  (rich, poor) = (F64(assay.concentrate.grade), F64(assay.waste.grade))
  [0.026 * rich + 0.974 * poor, rich, poor]
}

fn honest_shift(edit rng: random.Rng) -> Sample {
  var shift = ordinary
  for metal in Metal.all {
    (truth, like) = (true_grades(metal), ordinary.readings(metal))
    shift.readings(metal) = Readings {
      feed: honest_reading(edit rng, truth[0], like.feed),
      concentrate: honest_reading(edit rng, truth[1], like.concentrate),
      waste: honest_reading(edit rng, truth[2], like.waste),
    }
  }

  shift
}

test "on honest shifts, a grade's range holds the truth about 95 times in 100" {
  set_time_limit(120s)
  (metal, stream) = (each(Metal.all), each(Stream.all))
  aside = u16(1 << (3 * Int(metal) + Int(stream)))
  var rng = random.new(aside), answered = 0, held = 0
  for _ in 0..300 {
    sample = with_aside(honest_shift(edit rng), aside)
    :balanced(found) = reconcile(sample) else continue
    (low, high) =
      of_metal(found, metal, joint_estimate(found))?.range else panic("nothing is fixed")
    answered += 1
    if low <= true_grades(metal)[Int(stream)] <= high { held += 1 }
  }

  // Copper's waste is refused when it would be below 0%. Four points are three standard errors.
  expect answered >= 270
  expect (F64(held) / F64(answered)).is_near(0.95, 0.04)
}

import random
import ./assay { Grade, Reading, Sample, Uncertainty }
import ./samples { all_fixed, assay_of, fixed, loose, ordinary, sample_of }
import ./span { every_split, open_to_all }

test "the plausible range is where the misfit is within 3.84 of its least" {
  (low, high) =
    plausible_range(ordinary.assays(), every_split, best_split(ordinary.assays(), every_split))
  expect low.is_near(0.0246664, 1e-7) and high.is_near(0.0269434, 1e-7)
}

test "a wholly fixed metal leaves no range" {
  sample = Sample { ..ordinary, iron: all_fixed(3, 21, 1) }
  span = open_to_all(sample) else panic("one fixed metal can't conflict")
  expect plausible_range(sample.assays(), span, best_split(sample.assays(), span)) == (0.1, 0.1)
}

// Tries evenly spaced splits, and more of them near each end.
fn expect_nothing_better(sample: Sample) {
  span = open_to_all(sample) else return
  least = total_misfit(sample.assays(), best_split(sample.assays(), span).fraction())
  for step in 0..=500 {
    for part in [step * 2_000_000, step * step * step, 1_000_000_000 - step * step * step] {
      other = Split { part, whole: 1_000_000_000 }
      if span.has(other) {
        expect least <= total_misfit(sample.assays(), other.fraction()) * (1.0 + 1e-6) + 1e-9
      }
    }
  }
}

test "a scan finds no better split, for any sample" (sample: Sample) {
  set_time_limit(120s)
  expect_nothing_better(sample)
}

test "a valley beside a steep wall isn't lost to rounding" {
  copper = assay_of(fixed(0.00001), loose(0.00001, 0.00869), loose(7.54717, 0.00001))
  molybdenum = assay_of(loose(0, 0.00001), fixed(0.00001), fixed(0))
  expect_nothing_better(sample_of(copper, all_fixed(0, 0, 0), molybdenum))
}

// Grades and uncertainties are spread over several powers of ten, as real ones are.
fn random_reading(edit rng: random.Rng) -> Reading {
  grade = F64(10).pow(2.0 + 4.9 * rng.float())
  uncertainty = grade * F64(10).pow(-2.0 * rng.float())
  Reading {
    grade: Grade.units(grade.to_int_clamped(0, 10_000_000)),
    uncertainty: if rng.below(5) == 0 {
      none
    } else {
      Uncertainty.units(uncertainty.to_int_clamped(1, 10_000_000))
    },
  }
}

fn random_assay(edit rng: random.Rng) -> Assay {
  Assay {
    feed: random_reading(edit rng),
    concentrate: random_reading(edit rng),
    waste: random_reading(edit rng),
  }
}

test "a scan finds no better split, for metals that disagree wildly" (seed: u64) {
  set_time_limit(120s)
  var rng = random.new(seed)
  expect_nothing_better(
    sample_of(random_assay(edit rng), random_assay(edit rng), random_assay(edit rng))
  )
}

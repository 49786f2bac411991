import ./assay { Metal, Sample }
import ./balance { reconcile }
import ./samples {
  FullSample, in_full, all_fixed, assay_of, fixed, likely_sample, loose, ordinary, sample_of,
  wild_sample,
}
import ./span { every_split, open_to_all }
import ./textbook

test "the plausible range is where the misfit is within 3.84 of its least" {
  (low, high) =
    plausible_range(ordinary.assays(), every_split, best_split(ordinary.assays(), every_split))
  expect low.is_near(0.0246664, 1e-7) and high.is_near(0.0269434, 1e-7)
}

test "a wholly fixed metal leaves no range" {
  sample = Sample { ..ordinary, iron: in_full(all_fixed(3, 21, 1)) }
  span = open_to_all(sample) else panic("one fixed metal can't conflict")
  expect plausible_range(sample.assays(), span, best_split(sample.assays(), span)) == (0.1, 0.1)
}

// Evenly spaced splits, and more of them near each end.
fn scan() -> List<Split> {
  var parts = List<Int>()
  for step in 0..=500 {
    parts += [step * 2_000_000, step * step * step, 1_000_000_000 - step * step * step]
  }

  parts.map(part => Split { part, whole: 1_000_000_000 })
}

// The splits that are 1, 10, 100 and so on billionths to either side.
fn around(split: Split) -> List<Split> {
  middle = split.part * 1_000_000_000 / split.whole
  var parts = List<Int>()
  for size in 0..7 {
    parts += [middle - Int(10).pow(size), middle + Int(10).pow(size)]
  }

  parts.map(part => Split { part: part.clamp(0, 1_000_000_000), whole: 1_000_000_000 })
}

// The page's split, or the end that it refuses, is judged by the slow model and not by its own
// misfit.
fn expect_nothing_better(sample: Sample) {
  assays = sample.assays()
  chosen = match reconcile(sample) {
    :balanced(found) => found.split
    :refused(:no_concentrate) => Split { part: 0, whole: 1 }
    :refused(:no_waste) => Split { part: 1, whole: 1 }
    :refused(:products_alike) => best_split(assays, open_to_all(sample) else panic("no conflict"))
    :refused(:fixed_conflict | :none_complete) => return
    :refused(:cannot_infer(_)) => panic("these samples have no grade to infer")
  }

  least = textbook.cost(assays, chosen)
  expect least.is_finite()
  for other in scan() + around(chosen) {
    expect least <= textbook.cost(assays, other) * (1.0 + 1e-6) + 1e-9
  }
}

test "a scan finds no better split, for any sample" (drawn: FullSample) {
  set_time_limit(120s)
  sample = drawn.sample()
  expect_nothing_better(sample)
}

test "a valley beside a steep wall isn't lost to rounding" {
  copper = assay_of(fixed(0.00001), loose(0.00001, 0.00869), loose(7.54717, 0.00001))
  molybdenum = assay_of(loose(0, 0.00001), fixed(0.00001), fixed(0))
  expect_nothing_better(sample_of(copper, all_fixed(0, 0, 0), molybdenum))
}

test "a scan finds no better split, for metals that disagree wildly" (seed: u64) {
  set_time_limit(120s)
  expect_nothing_better(wild_sample(seed))
}

test "a scan finds no better split, for assays with lab error in them" (seed: u64) {
  set_time_limit(120s)
  expect_nothing_better(likely_sample(seed))
}

test "a scan finds no better split, with a metal left out" (seed: u64, metal: Metal) {
  set_time_limit(120s)
  expect_nothing_better(likely_sample(seed).without(metal))
}

fn expect_textbook_range(sample: Sample) {
  :balanced(found) = reconcile(sample) else return
  open = open_to_all(sample) else panic("it did balance")
  limit = textbook.cost(sample.assays(), found.split) + 3.841
  (low, high) = plausible_range(sample.assays(), open, found.split)
  expect low <= found.split.fraction() <= high

  for (end, outward) in [(low, -1e-8), (high, 1e-8)] {
    // The misfit can drop at just 0% or 100%, where one product's grades stop counting.
    inside = if end == 0.0 or end == 1.0 { end } else { end - outward }
    if low <= inside <= high {
      expect textbook.cost(sample.assays(), Split.nearest(inside)) <= limit
    }

    if 0.0 <= end + outward <= 1.0 {
      expect textbook.cost(sample.assays(), Split.nearest(end + outward)) > limit
    }
  }
}

test "the plausible range ends where the slow model's misfit has risen by 3.84" (seed: u64) {
  set_time_limit(120s)
  expect_textbook_range(likely_sample(seed))
}

test "the range reaches 100% if just that split fits nearly as well as the answer" {
  // The iron in the waste has to go to zero at any split that leaves some waste.
  sample = sample_of(
    assay_of(loose(0.35344, 0.00411), loose(7.78092, 3.01549), loose(0.00409, 0.00008)),
    assay_of(fixed(0), loose(3.4048, 6.76853), loose(64.91888, 8.05678)),
    assay_of(loose(0.40489, 0.18716), loose(12.53763, 1.50891), loose(0.32905, 0.01292)),
  )

  expect plausible_range(sample.assays(), every_split, samples.balanced(sample).split).1 == 1.0
  expect_textbook_range(sample)
}

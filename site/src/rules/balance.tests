import ./adjustments
import ./assay { Assay, Grade, Reading }
import ./samples {
  FullSample, in_full, all_fixed, all_loose, assay_of, fixed, loose, ordinary, sample_of,
  likely_sample, with_aside,
}
import ./textbook

const silent = all_loose(1, 1, 1)

fn split_of(sample: Sample) -> F64? {
  :balanced(balance) = reconcile(sample) else return none
  balance.split.fraction()
}

fn is_split(sample: Sample, expected: F64) -> Bool {
  split_of(sample) is some(found) and found.is_near(expected, 1e-7)
}

// The expected splits come from a separate brute-force scan of the textbook formula.
test "three metals that nearly agree settle between their own splits" {
  expect is_split(ordinary, 0.0257952)
}

test "metals that agree give just their own split" {
  expect split_of(sample_of(all_loose(2, 4, 1), all_loose(4, 8, 2), silent)) == 1.0 / 3.0
}

// Keeps the uncertainties, and puts the feed's grade just where the products blend. The waste's
// grade gives a little, so that the blend has only five decimals.
fn without_error(assay: Assay, truth: Split) -> Assay {
  rich = assay.concentrate.grade.units
  step = (rich - assay.waste.grade.units) / truth.whole
  Assay {
    feed: Reading { ..assay.feed, grade: Grade.units(rich - step * (truth.whole - truth.part)) },
    concentrate: assay.concentrate,
    waste: Reading { ..assay.waste, grade: Grade.units(rich - step * truth.whole) },
  }
}

type Share = Int where 1 <= it <= 5000

test "assays with no error give the true split, and nothing moves" (
  drawn: FullSample,
  kept: Share,
  lost: Share,
) {
  truth = Split { part: kept, whole: kept + lost }
  [copper, iron, molybdenum] =
    drawn.sample().assays().map(it => without_error(it, truth)) else never
  sample = sample_of(copper, iron, molybdenum)
  if sample.are_products_alike() { return }

  found = samples.balanced(sample)
  expect found.split.is_same(truth) and adjustments.furthest(found) is none
}

test "of two valleys the deeper one wins, whichever side it's on" {
  low = assay_of(loose(2, 0.01), loose(20, 1), loose(1, 0.01))
  high = assay_of(loose(19, 0.01), loose(20, 0.01), loose(1, 1.2))
  expect is_split(sample_of(low, high, silent), 0.0527463)

  (mirror_low, mirror_high) = (
    assay_of(low.feed, low.waste, low.concentrate),
    assay_of(high.feed, high.waste, high.concentrate),
  )
  expect is_split(sample_of(mirror_low, mirror_high, silent), 1.0 - 0.0527463)
}

test "a wholly fixed metal decides the split, whatever the others say" {
  expect split_of(Sample { ..ordinary, iron: in_full(all_fixed(2, 4, 1)) }) == 1.0 / 3.0
}

test "one metal out of range is outvoted, and still balances" {
  iron = Readings { ..ordinary.iron, feed: loose(2.9, 0.3) }
  expect split_of(Sample { ..ordinary, iron }) is some(found) and 0.025 < found < 0.026
}

test "assays that ask for a negative tonnage are refused" {
  (lean, rich) = (all_loose(0.5, 21, 1), all_loose(22, 21, 1))
  expect reconcile(sample_of(lean, lean, lean)) is :refused(:no_concentrate)
  expect reconcile(sample_of(rich, rich, rich)) is :refused(:no_waste)
}

test "a feed that's just like its waste leaves no concentrate" {
  assay = assay_of(fixed(1), loose(21, 1), fixed(1))
  expect reconcile(sample_of(assay, silent, silent)) is :refused(:no_concentrate)
}

test "products that are alike in every metal are refused" {
  expect reconcile(sample_of(silent, silent, all_loose(2, 1, 1))) is :refused(:products_alike)
}

test "products that differ in just one metal are enough" {
  telling = all_loose(2, 4, 1)
  unsure = all_loose(1.1, 1, 1)
  expect is_split(sample_of(telling, silent, silent), 1.0 / 3.0)
  expect is_split(sample_of(silent, telling, silent), 1.0 / 3.0)
  expect split_of(sample_of(silent, unsure, telling)) is some(found) and 0.33 < found < 0.34
}

test "fixed metals that disagree are refused" {
  sample = sample_of(all_fixed(2, 4, 1), all_fixed(3, 4, 1), silent)
  expect reconcile(sample) is :refused(:fixed_conflict)
}

test "a metal that's left out has no flow, and the other two decide the split" {
  found = samples.balanced(ordinary.without(:copper))
  expect found.flow(:copper) is none and found.split.fraction().is_near(0.02428, 1e-5)
  expect adjustments.ranked(found).map(it => it.metal).sorted_by(it => Int(it))
    == [Metal.iron, :iron, :iron, :molybdenum, :molybdenum, :molybdenum]
}

test "a metal that's left out can't conflict, or tell the products apart" {
  conflicting = sample_of(all_fixed(2, 4, 1), all_fixed(3, 4, 1), silent)
  expect split_of(conflicting.without(:iron)) == 1.0 / 3.0
  expect reconcile(conflicting.without(:iron).without(:copper)) is :refused(:products_alike)
}

test "with no complete metal there's no answer" {
  copper = Readings { ..ordinary.copper, waste: none }
  sample = Sample { ..ordinary.without(:iron).without(:molybdenum), copper }
  expect reconcile(sample) is :refused(:none_complete)
}

// Iron alone gives a split of a tenth.
fn beside_iron(copper: Readings) -> Sample {
  Sample { ..sample_of(silent, all_loose(3, 21, 1), silent), copper }.without(:molybdenum)
}

fn inferred_from(feed: Grade?, concentrate: Grade?, waste: Grade?) -> Outcome {
  [a, b, c] = [feed, concentrate, waste].map(it => it.map(grade => loose(grade, 5))) else never
  reconcile(beside_iron(Readings { feed: a, concentrate: b, waste: c }))
}

test "an inferred grade can be just 0% or 100%, and no further" {
  expect inferred_from(2, 20, none) is :balanced(lean) and lean.flow(:copper)?.waste == 0
  expect inferred_from(10, none, 0) is :balanced(_)
  expect inferred_from(none, 100, 100) is :balanced(_) and inferred_from(none, 0, 0) is :balanced(_)
  expect inferred_from(2, 20.00001, none)
    == :refused(:cannot_infer(Impossible { metal: :copper, stream: :waste, limit: :below_0 }))
  expect inferred_from(10.00001, none, 0) == :refused(:cannot_infer(Impossible {
    metal: :copper,
    stream: :concentrate,
    limit: :above_100,
  }))
}

test "of two metals that can't be inferred, the first is named" {
  var sample = beside_iron(Readings { feed: fixed(95), concentrate: fixed(0), waste: none })
  sample.molybdenum = Readings { feed: fixed(1), concentrate: none, waste: fixed(2) }
  expect reconcile(sample)
    == :refused(:cannot_infer(Impossible { metal: :copper, stream: :waste, limit: :above_100 }))
  expect reconcile(sample.without(:copper)) == :refused(:cannot_infer(Impossible {
    metal: :molybdenum,
    stream: :concentrate,
    limit: :below_0,
  }))
}

// The complete metals alone give the split, and the slow model says what becomes of the others.
fn expect_textbook_inference(sample: Sample) {
  (outcome, alone) = (reconcile(sample), reconcile(sample.only_complete()))
  :balanced(decided) = alone else {
    expect outcome == alone
    return
  }

  for metal in Metal.all {
    wanted = textbook.inferred(sample.readings(metal), decided.split) else continue
    if 0.0 <= wanted <= 100.0 { continue }
    expect outcome is :refused(:cannot_infer(it))
      and it.metal == metal
      and (it.limit == :below_0) == (wanted < 0.0)
    return
  }

  :balanced(found) = outcome else panic("every grade can be inferred")
  expect found.split == decided.split and adjustments.ranked(found) == adjustments.ranked(decided)
  for metal in Metal.all {
    if sample.assay(metal) is not none { continue }
    wanted = textbook.inferred(sample.readings(metal), found.split)
    expect (found.flow(metal) is none) == (wanted is none)
    (held, grade) = (found.flow(metal) else continue, wanted else continue)
    for stream in Stream.all {
      measured = sample.readings(metal).reading(stream).map(it => F64(it.grade))
      percent = F64(held.amount(stream)) / F64(found.split.parts(stream)) / 1e7
      expect percent.is_near(measured else grade, 1e-12)
    }
  }
}

test "grades are inferred as the slow model has them, in any sample" (sample: Sample) {
  expect_textbook_inference(sample)
}

test "grades are inferred as the slow model has them, whichever are set aside" {
  set_time_limit(120s)
  for bits in 0..512 {
    expect_textbook_inference(with_aside(likely_sample(u64(bits)), u16(bits)))
  }
}

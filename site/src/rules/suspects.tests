import ./assay { Assay, Grade }
import ./samples { all_fixed, assay_of, balanced, fixed, loose, sample_of }

// Its own split is a twentieth of its feed grade, and only that grade can move.
fn metal_with(feed: Grade) -> Assay { assay_of(loose(feed, 1), fixed(20), fixed(0)) }

fn named(sample: Sample) -> List<Metal> {
  find(sample, reconcile(sample), trials(sample)).map(it => it.metal)
}

test "misfits that are shown alike stay in the order of the sheet" {
  // Two feeds that are d apart have a misfit of d² ÷ 2, so these are 2.002 and 1.998.
  sample = sample_of(metal_with(8.001), metal_with(10), metal_with(12.001))
  expect verdict.judge(balanced(sample)) == :strained
  expect named(sample) == [Metal.copper, :molybdenum]
  expect named(sample_of(metal_with(8.01), metal_with(10), metal_with(12.001)))
    == [Metal.molybdenum, :copper]
}

test "a metal is spared only if all three of its grades are fixed" {
  (iron, molybdenum) = (metal_with(5), metal_with(5))
  expect named(sample_of(metal_with(15), iron, molybdenum)) == [Metal.copper]
  expect named(sample_of(all_fixed(15, 20, 0), iron, molybdenum)) == []
}

test "there's no suspect unless the other two plainly agree" {
  expect named(sample_of(metal_with(4), metal_with(7), metal_with(10))) == []
  expect named(sample_of(metal_with(4), all_fixed(0, 0, 0), metal_with(10))) == []
}

test "nothing is tried once a grade is set aside" {
  var sample = sample_of(metal_with(15), metal_with(5), metal_with(5))
  sample.iron.waste = none
  expect trials(sample) == [] and named(sample) == []
}

test "three suspects are listed in one sentence" {
  found = [Metal.iron, :copper, :molybdenum].map(metal => Suspect { metal, misfit: 0 })
  expect advice(found)
    == "Check iron, copper or molybdenum: without any one of these, the rest agree."
}

test "the largest misfit can be shown" {
  rich = loose(100, 0.00001)
  apart = assay_of(rich, fixed(0), fixed(0))
  sample = sample_of(apart, assay_of(fixed(1), fixed(2), fixed(0)), assay_of(fixed(0), rich, rich))
  expect trials(sample).map(it => it.rest?.misfit)[0] == some(Misfit.units(20_000_000_000_000_000))
}

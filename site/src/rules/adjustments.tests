import ./assay { Sample }
import ./balance { balance_at, reconcile }
import ./samples {
  FullSample, all_loose, assay_of, balanced, likely_sample, loose, ordinary, sample_of, wild_sample,
}
import ./split { Split }
import ./textbook

test "the furthest move is measured in sigmas, and not in points" {
  // Copper in the concentrate moves 0.036 points, and this only 0.0009.
  first = furthest(balanced(ordinary)) else panic("something moved")
  expect (first.metal, first.stream, first.adjusted) == (Metal.molybdenum, Stream.feed, 0.0219044)
  expect first.sigmas().is_near(0.904, 0.001)
  expect misfit(balanced(ordinary)).is_near(1.49882, 1e-5)
}

test "nothing moves when the metals agree" {
  expect furthest(balanced(sample_of(all_loose(2, 4, 1), all_loose(4, 8, 2), all_loose(3, 5, 2))))
    is none
}

test "a move down can be the furthest, and equal moves stay in the order of the sheet" {
  // At a half, these have gaps of 6 and -9, and each has a variance of 1 + 1 + 4 = 6.
  up = assay_of(loose(12, 1), loose(10, 2), loose(2, 4))
  down = assay_of(loose(3, 1), loose(6, 2), loose(18, 4))
  found = balance_at(sample_of(up, down, all_loose(1, 1, 1)), Split { part: 1, whole: 2 }) else {
    panic("loose readings always balance")
  }

  expect ranked(found)[..6].map(it => (it.metal, it.stream, it.adjusted, it.sigmas())) == [
    (Metal.iron, Stream.waste, 6, -3.0),
    (Metal.copper, Stream.waste, 10, 2.0),
    (Metal.iron, Stream.feed, 4.5, 1.5),
    (Metal.iron, Stream.concentrate, 3, -1.5),
    (Metal.copper, Stream.feed, 11, -1.0),
    (Metal.copper, Stream.concentrate, 12, 1.0),
  ]

  expect furthest(found) == ranked(found)[0]
}

test "the adjusted grades blend back to the adjusted feed" (drawn: FullSample, split: Split) {
  sample = drawn.sample()
  found = balance_at(sample, split) else return
  for metal in Metal.all {
    grades = of_metal(found, metal).map(it => F64(it.adjusted))
    blend = split.fraction() * grades[1] + (1.0 - split.fraction()) * grades[2]
    expect (blend - grades[0]).abs() <= 1.001e-7
  }
}

// How many points a flow's grade can miss by. A flow is a whole number of amounts, and the floats
// that propose it are good to about 15 digits of the whole feed. Both count for more in a stream
// with fewer parts.
fn rounding(split: Split, stream: Stream) -> F64 {
  (1e-7 + 1e-13 * F64(split.whole)) / F64(split.parts(stream))
}

// Each grade, each move and the misfit are as the slow model has them.
fn expect_textbook_moves(found: Balance) {
  var misfit_slack = 0.0
  for it in ranked(found) {
    assay = found.sample.assay(it.metal) else panic("only complete metals move")
    fit = textbook.fit(assay, found.split) else panic("it did balance")
    wanted = fit.moved[Int(it.stream)]
    expect (F64(it.adjusted) - wanted.grade).abs() <= rounding(found.split, it.stream) + 0.5e-7

    uncertainty = it.reading.uncertainty else continue
    slack = rounding(found.split, it.stream) / F64(uncertainty) + 1e-6 * (1.0 + wanted.sigmas.abs())
    expect (it.sigmas() - wanted.sigmas).abs() <= slack
    misfit_slack += slack * (slack + 2.0 * wanted.sigmas.abs())
  }

  expect (misfit(found) - textbook.cost(found.sample.assays(), found.split)).abs() <= misfit_slack
}

test "the moves at any split are the slow model's" (drawn: FullSample, split: Split) {
  sample = drawn.sample()
  expect_textbook_moves(balance_at(sample, split) else return)
}

test "the moves in any answer are the slow model's" (drawn: FullSample) {
  sample = drawn.sample()
  if reconcile(sample) is :balanced(found) { expect_textbook_moves(found) }
}

test "the moves for lifelike grades are the slow model's" (seed: u64) {
  if reconcile(each(likely_sample(seed), wild_sample(seed))) is :balanced(found) {
    expect_textbook_moves(found)
  }
}

test "with grades set aside, the complete metals' moves are still the slow model's" (
  sample: Sample,
) {
  if reconcile(sample) is :balanced(found) { expect_textbook_moves(found) }
}

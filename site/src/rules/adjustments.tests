import ./assay { Sample }
import ./balance { balance_at }
import ./samples { all_loose, balanced, ordinary, sample_of }
import ./split { Split }

test "the furthest move is measured in sigmas, and not in points" {
  // Copper in the concentrate moves 0.036 points, and this only 0.0009.
  first = furthest(balanced(ordinary)) else panic("something moved")
  expect (first.metal, first.stream, first.adjusted) == (Metal.molybdenum, Stream.feed, 0.0219044)
  expect first.sigmas().is_near(0.904, 0.001)
  expect misfit(balanced(ordinary)).is_near(1.49882, 1e-5)
}

test "nothing moves when the metals agree" {
  expect furthest(balanced(sample_of(all_loose(2, 4, 1), all_loose(4, 8, 2), all_loose(3, 5, 2))))
    is none
}

test "the adjusted grades blend back to the adjusted feed" (sample: Sample, split: Split) {
  found = balance_at(sample, split) else return
  for metal in Metal.all {
    grades = of_metal(found, metal).map(it => F64(it.adjusted))
    blend = split.fraction() * grades[1] + (1.0 - split.fraction()) * grades[2]
    expect (blend - grades[0]).abs() <= 1.001e-7
  }
}

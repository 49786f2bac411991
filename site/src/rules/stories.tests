import ./balance { reconcile }
import ./samples { FullSample, all_loose, assay_of, balanced, fixed, loose, sample_of }

test "a metal's own interval is 1.96 of its uncertainties each way" {
  found = own_estimate(assay_of(loose(6, 0.2), fixed(21), fixed(1))) else panic("it's in range")
  expect found.low.is_near(0.25 - 0.0196, 1e-5) and found.high.is_near(0.25 + 0.0196, 1e-5)
}

test "the axis shows every split, and nothing below 0% or above 100%" (drawn: FullSample) {
  set_time_limit(120s)
  sample = drawn.sample()
  :balanced(found) = reconcile(sample) else return
  own = sample.assays().filter_map(assay => own_estimate(assay))
  joint = joint_estimate(found)
  axis = axis_for(own, joint) else panic("there's a split to show")
  expect axis.low() >= 0.0 and axis.high() <= 1.0 + 1e-9
  for it in own + [joint] {
    expect -0.001 <= axis.position(it.split.fraction()) <= 100.001
  }
}

fn is_too_wide(low: Int, high: Int, whole: Int) -> Bool {
  (from, to) = (Split { part: low, whole }, Split { part: high, whole })
  Estimate { split: from, low: from.fraction(), high: to.fraction() }.is_poorly_known()
}

test "just twice as much of a product isn't poorly known, and any more is" (size: u16, spare: u16) {
  least = Int(size) + 1
  whole = 3 * least + 2 + spare
  expect not is_too_wide(least, 2 * least, whole)
  expect is_too_wide(least, 2 * least + 1, whole)
  expect not is_too_wide(whole - 2 * least, whole - least, whole)
  expect is_too_wide(whole - 2 * least - 1, whole - least, whole)
}

test "a range is judged by its unrounded ends" {
  expect is_too_wide(100_000_000, 200_000_001, 1_000_000_000)
  expect is_too_wide(799_999_999, 900_000_000, 1_000_000_000)
}

test "fixed grades that allow from 20% to 40% of waste don't leave the split poorly known" {
  sample = sample_of(
    assay_of(fixed(60), loose(85, 100), fixed(0)),
    assay_of(fixed(8), fixed(10), loose(3, 100)),
    all_loose(0, 0, 0),
  )

  range = joint_estimate(balanced(sample))
  expect (range.low, range.high) == (0.6, 0.8) and not range.is_poorly_known()
}

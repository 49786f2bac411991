import ./balance { reconcile }
import ./samples { assay_of, fixed, loose }

test "a metal's own interval is 1.96 of its uncertainties each way" {
  found = own_estimate(assay_of(loose(6, 0.2), fixed(21), fixed(1))) else panic("it's in range")
  expect found.low.is_near(0.25 - 0.0196, 1e-5) and found.high.is_near(0.25 + 0.0196, 1e-5)
}

test "the axis shows every split, and nothing below 0% or above 100%" (sample: Sample) {
  set_time_limit(120s)
  :balanced(found) = reconcile(sample) else return
  own = sample.assays().filter_map(assay => own_estimate(assay))
  joint = joint_estimate(sample, found.split) else panic("the sample balances")
  axis = axis_for(own, joint) else panic("there's a split to show")
  expect axis.low() >= 0.0 and axis.high() <= 1.0 + 1e-9
  for it in own + [joint] {
    expect -0.001 <= axis.position(it.split.fraction()) <= 100.001
  }
}

// The curves of misfit against split. Their points run from 0 to 100 each way, as a chart's do.
import ./assay { Assay }
import ./scale { Scale }
import ./search
import ./span { Span }
import ./stories { Estimate }

const points_across = 120

// The valley's floor always fits, with enough of its walls to show their shape.
pub fn misfit_axis(least_misfit: F64) -> Scale {
  Scale.covering(0.0, max(least_misfit + 15.0, least_misfit * 2.0))
}

fn spread(from: F64, to: F64) -> List<F64> {
  List.filled_by(points_across + 1, i => from + (to - from) * F64(i) / F64(points_across))
}

// The valley can be far narrower than the axis, so it gets points of its own.
pub fn splits_to_plot(across: Scale, joint: Estimate) -> List<F64> {
  width = joint.high - joint.low
  all = spread(across.low(), across.high()) + spread(joint.low - width, joint.high + width)
  all.filter(split => across.low() <= split <= across.high()).sorted()
}

// A curve stops where the fixed readings rule the split out.
pub fn curve(
  assays: [Assay],
  open: Span,
  splits: [F64],
  across: Scale,
  up: Scale,
) -> List<(F64, F64)> {
  allowed = splits.filter(split => open.low.fraction() <= split <= open.high.fraction())
  allowed.map(split => (across.position(split), up.position(search.total_misfit(assays, split))))
}

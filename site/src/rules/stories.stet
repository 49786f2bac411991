// The split that each metal tells of, beside the one that they settle on.
import ./assay { Assay, Metal, Sample }
import ./balance { Balance }
import ./scale { Scale }
import ./search
import ./span
import ./split { Split, own_split }

// A split, with its 95% confidence interval.
pub data Estimate { split: Split, low: F64, high: F64 }

pub fn Estimate.is_set_by_fixed_grades(self) -> Bool { @low == @high }

// Fixed grades can end a range at just 60% and 80%. Floats put that waste a hair over double.
const rounding_noise = 1e-15

// Across the range, the most concentrate is more than twice the least, or the most waste is.
pub fn Estimate.is_poorly_known(self) -> Bool {
  // An answer isn't firm if one of its products might be nothing, and a single split always is.
  claim if @low == 0.0 and @high > 0.0 { result }
  claim if @high == 1.0 and 0.0 <= @low <= 0.999_999_999_9 { result }
  claim if 0.0 <= @low <= 1.0 and @high == @low { not result }

  @high > 2.0 * @low or 1.0 - @low > 2.0 * (1.0 - @high) + rounding_noise
}

// `own` is in the order of the metals. Step 1 is drawn under a refusal too, and only then is there
// no `joint`. There's no axis if there's no split to put on one.
pub data Stories { own: List<Estimate?>, joint: Estimate?, axis: Scale? }

pub fn Stories.new(sample: Sample, joint: Estimate?) -> Stories {
  own = Metal.all.map(metal => own_estimate(try sample.assay(metal)))
  Stories { own, joint, axis: axis_for(own.filter_map(it => it), joint) }
}

fn own_estimate(assay: Assay) -> Estimate? {
  own = try own_split(assay)
  (low, high) = search.plausible_range([assay], try span.open_to_metal(assay), own)
  Estimate { split: own, low, high }
}

pub fn joint_estimate(best: Balance) -> Estimate {
  (low, high) = search.plausible_range(best.sample.assays(), best.open_splits(), best.split)
  Estimate { split: best.split, low, high }
}

// An axis that shows every split, and the whole of the joint interval. A metal's own interval is
// cut short if it's so wide that the rest would be squashed.
fn axis_for(own: [Estimate], joint: Estimate?) -> Scale? {
  var shown = own.map(it => it.split.fraction())
  if joint is some(it) { shown += [it.low, it.high] }
  (from, to) = (try shown.min(), try shown.max())

  margin = max(to - from, max(to / 50.0, 1e-6))
  low = min(from - margin / 4.0, max(from - margin, own.map(it => it.low).min() else from))
  high = max(to + margin / 4.0, min(to + margin, own.map(it => it.high).max() else to))
  Scale.covering(max(low, 0.0), min(high, 1.0))
}

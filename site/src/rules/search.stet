// Finds the split with the least misfit. The curve can have several valleys, some of them narrow
// and close to 0% or 100%, so the search surveys all of it and doesn't just walk downhill.
import ./assay { Assay }
import ./moves
import ./span { Span }
import ./split { Split, finest_whole, own_split }

// The survey's points are evenly spaced in log-odds, and come within a billionth of either end.
const survey_steps = 400
const survey_reach = 21.0

// The misfit may rise by this much inside a 95% confidence interval.
const plausible_rise = 3.841

pub fn total_misfit(assays: [Assay], split: F64) -> F64 {
  assays.sum(assay => moves.misfit(assay, split))
}

// Returns splits from one end of the span to the other, in order.
fn survey_points(span: Span) -> List<F64> {
  (low, high) = (span.low.fraction(), span.high.fraction())
  if span.is_one_split() { return [low] }

  var points: List<F64> = [low]
  for step in -survey_steps..=survey_steps {
    log_odds = survey_reach * F64(step) / F64(survey_steps)
    points.push(low + (high - low) / (1.0 + (-log_odds).exp()))
  }

  points.push(high)
  points
}

// A ternary search for the bottom of one valley.
fn valley_floor(assays: [Assay], from: F64, to: F64) -> F64 {
  var left = from, right = to
  while right - left > 1e-12 {
    third = (right - left) / 3.0
    if total_misfit(assays, left + third) < total_misfit(assays, right - third) {
      right -= third
    } else {
      left += third
    }
  }

  (left + right) / 2.0
}

fn valley_floors(assays: [Assay], span: Span) -> List<F64> {
  points = survey_points(span)
  heights = points.map(point => total_misfit(assays, point))
  var floors = List<F64>()
  for i in 1..points.size - 1 {
    if heights[i] < heights[i - 1] and heights[i] <= heights[i + 1] {
      floors.push(valley_floor(assays, points[i - 1], points[i + 1]))
    }
  }

  floors
}

// A valley's wall can be so steep that the nearer of these two is much the worse.
fn either_side(fraction: F64) -> List<Split> {
  half_step = 0.5 / F64(finest_whole)
  [Split.nearest(fraction - half_step), Split.nearest(fraction + half_step)]
}

// The misfit at one split is less than at another, by more than rounding noise.
pub spec fn fits_better(assays: [Assay], split: Split, other: Split) -> Bool {
  total_misfit(assays, split.fraction()) < total_misfit(assays, other.fraction()) * (1.0 - 1e-10)
}

// Where the least misfit is. Of those that differ only by rounding noise, this takes the first.
fn first_least(misfits: [F64]) -> Size {
  claim result < misfits.size
  claim every it in misfits { not (it < misfits[result] * (1.0 - 1e-10)) }

  var least = F64.infinity()
  for at, misfit in misfits {
    invariant not least.is_nan()
    invariant every it in misfits[..at] { not (it < least) }

    if misfit < least { least = misfit }
  }

  misfits.find_where(it => not (least < it * (1.0 - 1e-10))) else panic("no misfit is negative")
}

fn fittest(assays: [Assay], candidates: [Split]) -> Split {
  claim candidates.has(result)
  claim every it in candidates { not fits_better(assays, it, result) }

  candidates[first_least(candidates.map(it => total_misfit(assays, it.fraction())))]
}

pub fn best_split(assays: [Assay], span: Span) -> Split {
  claim span.has(result)
  claim not fits_better(assays, span.low, result) and not fits_better(assays, span.high, result)
  claim every assay in assays {
    if own_split(assay) is some(own) and span.has(own) { not fits_better(assays, own, result) }
  }

  // The exact splits go first, and a later one has to win by more than rounding noise.
  own_splits = assays.filter_map(assay => own_split(assay))
  floors = valley_floors(assays, span).flat_map(either_side)
  fittest(assays, [span.low, span.high] + (own_splits + floors).map(it => span.nearest(it)))
}

// Bisects between a split whose misfit is within the limit and one whose misfit isn't.
fn edge(assays: [Assay], limit: F64, from_inside: F64, from_outside: F64) -> F64 {
  var inside = from_inside, outside = from_outside
  while (outside - inside).abs() > 1e-12 {
    middle = (inside + outside) / 2.0
    if total_misfit(assays, middle) <= limit { inside = middle } else { outside = middle }
  }

  inside
}

// The lowest and highest splits that the assays can't tell from the best, with 95% confidence.
pub fn plausible_range(assays: [Assay], span: Span, best: Split) -> (F64, F64) {
  limit = total_misfit(assays, best.fraction()) + plausible_rise
  points = (survey_points(span) + valley_floors(assays, span) + [best.fraction()]).sorted()
  first = points.find_where(it => total_misfit(assays, it) <= limit) else panic("best is inside")
  last = points.find_last_where(it => total_misfit(assays, it) <= limit) else first
  (
    edge(assays, limit, points[first], points[max(first - 1, 0)]),
    edge(assays, limit, points[last], points[min(last + 1, points.size - 1)]),
  )
}

// The answer: one split, and every metal balanced at it.
import ./assay { Metal, Readings, Sample, Stream }
import ./flow { Flow, Limit, is_as_measured, is_inferred_from, overshoot, respects, settle }
import ./search { fits_better }
import ./span { Span, can_balance_all, open_to_all }
import ./split { Split, agreed_split, explains, is_blend, own_split }

pub type Balance {
  pub readonly sample: Sample,
  pub readonly split: Split,
  copper: Flow?,
  iron: Flow?,
  molybdenum: Flow?,
}
  // Both products weigh something, so each has a grade.
  claim 0 < @split.part < @split.whole
  claim accounts_for(@copper, @sample.copper, @split)
  claim accounts_for(@iron, @sample.iron, @split)
  claim accounts_for(@molybdenum, @sample.molybdenum, @split)

// A complete metal is left alone just when it balances as it was measured, and a metal with one
// grade set aside always is.
spec fn accounts_for(found: Flow?, readings: Readings, split: Split) -> Bool {
  it = found else return readings.is_left_out()
  assay = readings.complete()
    else return not readings.is_left_out() and is_inferred_from(it, readings, split)

  respects(it, assay, split) and is_as_measured(it, assay, split) == is_blend(assay, split)
}

// There's none for a metal that's left out.
pub fn Balance.flow(self, metal: Metal) -> Flow? {
  claim accounts_for(result, @sample.readings(metal), @split)

  match metal {
    :copper => @copper
    :iron => @iron
    :molybdenum => @molybdenum
  }
}

// The splits that the fixed grades allow. There's always at least the balance's own.
pub fn Balance.open_splits(self) -> Span {
  claim open_to_all(@sample) == some(result) and result.has(@split)

  prove can_balance_all(@sample, @split)
  open_to_all(@sample) else never
}

fn flow_at(readings: Readings, split: Split) -> Flow? {
  proved require if readings.complete() is some(assay) { flow.can_balance(assay, split) }
  proved require overshoot(readings, split) is none
  claim accounts_for(result, readings, split)

  settle(readings.complete() else return flow.infer(readings, split), split)
}

// An inferred grade that would be below 0% or above 100%.
pub data Impossible { metal: Metal, stream: Stream, limit: Limit }

spec fn can_infer_all(sample: Sample, split: Split) -> Bool {
  every metal: Metal { overshoot(sample.readings(metal), split) is none }
}

spec fn is_first_impossible(it: Impossible, sample: Sample, split: Split) -> Bool {
  sample.readings(it.metal).to_infer() == some(it.stream)
    and overshoot(sample.readings(it.metal), split) == some(it.limit)
    and (every earlier: Metal {
      if Int(earlier) < Int(it.metal) { overshoot(sample.readings(earlier), split) is none }
    })
}

fn impossible(sample: Sample, split: Split, metal: Metal) -> Impossible? {
  readings = sample.readings(metal)
  Impossible { metal, stream: try readings.to_infer(), limit: try overshoot(readings, split) }
}

fn first_impossible(sample: Sample, split: Split) -> Impossible? {
  claim (result is none) == can_infer_all(sample, split)
  claim if result is some(it) { is_first_impossible(it, sample, split) }

  Metal.all.filter_map(metal => impossible(sample, split, metal)).first()
}

pub fn balance_at(sample: Sample, split: Split) -> Balance? {
  claim (result is not none)
    == (0 < split.part < split.whole
      and can_balance_all(sample, split)
      and can_infer_all(sample, split))
  claim if result is some(balance) { balance.sample == sample and balance.split == split }

  if split.part == 0 or split.part == split.whole { return none }
  if not can_balance_all(sample, split) { return none }
  if first_impossible(sample, split) is not none { return none }
  Balance {
    sample,
    split,
    copper: flow_at(sample.copper, split),
    iron: flow_at(sample.iron, split),
    molybdenum: flow_at(sample.molybdenum, split),
  }
}

pub type Refusal =
  // Every metal has a grade set aside.
  | none_complete
  // No split balances every complete metal unless a fixed reading moves.
  | fixed_conflict
  // Every complete metal has the same grade in both products.
  | products_alike
  // The best fit leaves one product with nothing, and would usually give it less than nothing.
  | no_concentrate
  | no_waste
  // The complete metals have a split, at which another can't balance.
  | cannot_infer(Impossible)

pub type Outcome = balanced(Balance) | refused(Refusal)

// The fixed grades allow this split. Either it needs no adjustment, or there's no less misfit at
// the lowest or highest split that they allow, or at any metal's own.
spec fn is_unbeaten(sample: Sample, split: Split) -> Bool {
  beats_own_splits = every metal: Metal {
    if sample.assay(metal) is some(assay)
        and own_split(assay) is some(own)
        and can_balance_all(sample, own) {
      not fits_better(sample.assays(), own, split)
    }
  }

  beats_ends = open_to_all(sample) is some(open)
    and not fits_better(sample.assays(), open.low, split)
    and not fits_better(sample.assays(), open.high, split)
  can_balance_all(sample, split) and (explains(sample, split) or (beats_own_splits and beats_ends))
}

// The fixed grades can't rule out a split at which nothing has to move.
proof fn no_error_is_no_conflict(sample: Sample) {
  claim every split: Split {
    if explains(sample, split) { can_balance_all(sample, split) }
  } by {
    // The reason is the same for each metal.
    if sample.assay(:copper) is some(it) { flow.a_blend_can_balance(it, split) }
    if sample.assay(:iron) is some(it) { flow.a_blend_can_balance(it, split) }        // Likewise.
    if sample.assay(:molybdenum) is some(it) { flow.a_blend_can_balance(it, split) }  // Likewise.
  }
}

fn chosen_split(sample: Sample, open: Span) -> Split {
  proved require open_to_all(sample) == some(open)
  claim is_unbeaten(sample, result)
  claim if agreed_split(sample) is some(agreed) { result == agreed }

  proof no_error_is_no_conflict(sample)
  agreed_split(sample) else search.best_split(sample.assays(), open)
}

pub fn reconcile(sample: Sample) -> Outcome {
  spec has_complete = any metal: Metal { sample.assay(metal) is not none }
  spec is_possible = any split: Split { can_balance_all(sample, split) }
  claim if result is :balanced(balance) {
    balance.sample == sample and is_unbeaten(sample, balance.split)
  }

  claim (result is :refused(:none_complete)) == not has_complete
  claim (result is :refused(:fixed_conflict))
    == (every split: Split { not can_balance_all(sample, split) })
  claim (result is :refused(:products_alike))
    == (has_complete and is_possible and sample.are_products_alike())
  claim if result is :refused(:no_concentrate) {
    any end: Split { end.part == 0 and is_unbeaten(sample, end) }
  }

  claim if result is :refused(:no_waste) {
    any end: Split { end.part == end.whole and is_unbeaten(sample, end) }
  }

  claim if result is :refused(:cannot_infer(it)) {
    any best: Split {
      0 < best.part < best.whole
        and is_unbeaten(sample, best)
        and is_first_impossible(it, sample, best)
    }
  }

  // Assays with no error in them are never turned away, and they give just the true split.
  claim every truth: Split {
    if 0 < truth.part < truth.whole
        and explains(sample, truth)
        and can_infer_all(sample, truth)
        and not sample.are_products_alike() {
      result is :balanced(balance) and balance.split.is_same(truth)
    }
  }

  proof no_error_is_no_conflict(sample)
  if sample.assays().is_empty() { return :refused(:none_complete) }
  open = open_to_all(sample) else return :refused(:fixed_conflict)
  if sample.are_products_alike() { return :refused(:products_alike) }

  best = chosen_split(sample, open)
  prove every truth: Split {
    if best.is_same(truth) and can_infer_all(sample, truth) { can_infer_all(sample, best) }
  } by {
    if best.is_same(truth) {
      flow.the_same_split_overshoots_alike(sample.copper, best, truth)
      flow.the_same_split_overshoots_alike(sample.iron, best, truth)
      flow.the_same_split_overshoots_alike(sample.molybdenum, best, truth)
    }
  }

  if best.part == 0 { return :refused(:no_concentrate) }
  if best.part == best.whole { return :refused(:no_waste) }
  if first_impossible(sample, best) is some(it) { return :refused(:cannot_infer(it)) }
  :balanced(balance_at(sample, best) else never)
}

// The answer: one split, and every metal balanced at it.
import ./assay { Metal, Sample }
import ./flow { Flow, is_as_measured, respects, settle }
import ./search { fits_better }
import ./span { Span, can_balance_all, open_to_all }
import ./split { Split, agreed_split, explains, is_blend, own_split }

pub type Balance {
  pub readonly sample: Sample,
  pub readonly split: Split,
  copper: Flow,
  iron: Flow,
  molybdenum: Flow,
}
  // Both products weigh something, so each has a grade.
  claim 0 < @split.part < @split.whole
  claim respects(@copper, @sample.copper, @split)
  claim respects(@iron, @sample.iron, @split)
  claim respects(@molybdenum, @sample.molybdenum, @split)
  // A metal is left alone just when it balances as it was measured.
  claim is_as_measured(@copper, @sample.copper, @split) == is_blend(@sample.copper, @split)
  claim is_as_measured(@iron, @sample.iron, @split) == is_blend(@sample.iron, @split)
  claim is_as_measured(@molybdenum, @sample.molybdenum, @split)
    == is_blend(@sample.molybdenum, @split)

pub fn Balance.flow(self, metal: Metal) -> Flow {
  claim respects(result, @sample.assay(metal), @split)

  match metal {
    :copper => @copper
    :iron => @iron
    :molybdenum => @molybdenum
  }
}

pub fn balance_at(sample: Sample, split: Split) -> Balance? {
  claim (result is not none) == (0 < split.part < split.whole and can_balance_all(sample, split))
  claim if result is some(balance) { balance.sample == sample and balance.split == split }

  if split.part == 0 or split.part == split.whole { return none }
  if not can_balance_all(sample, split) { return none }
  Balance {
    sample,
    split,
    copper: settle(sample.copper, split),
    iron: settle(sample.iron, split),
    molybdenum: settle(sample.molybdenum, split),
  }
}

pub type Refusal =
  // No split balances every metal unless a fixed reading moves.
  | fixed_conflict
  // Every metal has the same grade in both products.
  | products_alike
  // The best fit leaves one product with nothing, and would usually give it less than nothing.
  | no_concentrate
  | no_waste

pub type Outcome = balanced(Balance) | refused(Refusal)

// The fixed grades allow this split. Either it needs no adjustment, or there's no less misfit at
// the lowest or highest split that they allow, or at any metal's own.
spec fn is_unbeaten(sample: Sample, split: Split) -> Bool {
  beats_own_splits = every metal: Metal {
    if own_split(sample.assay(metal)) is some(own) and can_balance_all(sample, own) {
      not fits_better(sample.assays(), own, split)
    }
  }

  beats_ends = open_to_all(sample) is some(open)
    and not fits_better(sample.assays(), open.low, split)
    and not fits_better(sample.assays(), open.high, split)
  can_balance_all(sample, split) and (explains(sample, split) or (beats_own_splits and beats_ends))
}

// The fixed grades can't rule out a split at which nothing has to move.
proof fn no_error_is_no_conflict(sample: Sample) {
  claim every split: Split {
    if explains(sample, split) { can_balance_all(sample, split) }
  } by {
    // The reason is the same for each metal.
    flow.a_blend_can_balance(sample.copper, split)
    flow.a_blend_can_balance(sample.iron, split)
    flow.a_blend_can_balance(sample.molybdenum, split)
  }
}

fn chosen_split(sample: Sample, open: Span) -> Split {
  proved require open_to_all(sample) == some(open)
  claim is_unbeaten(sample, result)
  claim if agreed_split(sample) is some(agreed) { result == agreed }

  proof no_error_is_no_conflict(sample)
  agreed_split(sample) else search.best_split(sample.assays(), open)
}

pub fn reconcile(sample: Sample) -> Outcome {
  spec is_possible = any split: Split { can_balance_all(sample, split) }
  claim if result is :balanced(balance) {
    balance.sample == sample and is_unbeaten(sample, balance.split)
  }

  claim (result is :refused(:fixed_conflict))
    == (every split: Split { not can_balance_all(sample, split) })
  claim (result is :refused(:products_alike)) == (is_possible and sample.are_products_alike())
  claim if result is :refused(:no_concentrate) {
    any end: Split { end.part == 0 and is_unbeaten(sample, end) }
  }

  claim if result is :refused(:no_waste) {
    any end: Split { end.part == end.whole and is_unbeaten(sample, end) }
  }

  // Assays with no error in them are never turned away, and they give just the true split.
  claim every truth: Split {
    if 0 < truth.part < truth.whole
        and explains(sample, truth)
        and not sample.are_products_alike() {
      result is :balanced(balance) and balance.split.is_same(truth)
    }
  }

  proof no_error_is_no_conflict(sample)
  open = open_to_all(sample) else return :refused(:fixed_conflict)
  if sample.are_products_alike() { return :refused(:products_alike) }

  best = chosen_split(sample, open)
  prove every truth: Split {
    if best.is_same(truth) and 0 < truth.part < truth.whole { 0 < best.part < best.whole }
  }

  if best.part == 0 { return :refused(:no_concentrate) }
  if best.part == best.whole { return :refused(:no_waste) }
  :balanced(balance_at(sample, best) else never)
}

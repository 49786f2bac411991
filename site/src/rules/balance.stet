// The answer: one split, and every metal balanced at it.
import ./assay { Metal, Sample }
import ./flow { Flow, respects, settle }
import ./search
import ./span { can_balance_all, open_to_all }
import ./split { Split }

pub type Balance {
  pub readonly sample: Sample,
  pub readonly split: Split,
  copper: Flow,
  iron: Flow,
  molybdenum: Flow,
}
  // Both products weigh something, so each has a grade.
  claim 0 < @split.part < @split.whole
  claim respects(@copper, @sample.copper, @split)
  claim respects(@iron, @sample.iron, @split)
  claim respects(@molybdenum, @sample.molybdenum, @split)

pub fn Balance.flow(self, metal: Metal) -> Flow {
  claim respects(result, @sample.assay(metal), @split)

  match metal {
    :copper => @copper
    :iron => @iron
    :molybdenum => @molybdenum
  }
}

pub fn balance_at(sample: Sample, split: Split) -> Balance? {
  claim (result is not none) == (0 < split.part < split.whole and can_balance_all(sample, split))
  claim if result is some(balance) { balance.sample == sample and balance.split == split }

  if split.part == 0 or split.part == split.whole { return none }
  if not can_balance_all(sample, split) { return none }
  Balance {
    sample,
    split,
    copper: settle(sample.copper, split),
    iron: settle(sample.iron, split),
    molybdenum: settle(sample.molybdenum, split),
  }
}

pub type Refusal =
  // No split balances every metal unless a fixed reading moves.
  | fixed_conflict
  // Every metal has the same grade in both products.
  | products_alike
  // The best fit leaves one product with nothing, and would usually give it less than nothing.
  | no_concentrate
  | no_waste

pub type Outcome = balanced(Balance) | refused(Refusal)

pub fn reconcile(sample: Sample) -> Outcome {
  claim if result is :balanced(balance) { balance.sample == sample }
  claim (result is :refused(:fixed_conflict))
    == (every split: Split { not can_balance_all(sample, split) })

  open = open_to_all(sample) else return :refused(:fixed_conflict)
  if sample.assays().all(assay => assay.is_silent()) { return :refused(:products_alike) }

  best = search.best_split(sample.assays(), open)
  if best.part == 0 { return :refused(:no_concentrate) }
  if best.part == best.whole { return :refused(:no_waste) }
  :balanced(balance_at(sample, best) else never)
}

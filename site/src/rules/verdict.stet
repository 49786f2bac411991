// Whether the adjustments are small enough to put down to chance. This is a chi-squared test.
import ./adjustments
import ./assay { Metal, Sample, Stream }
import ./balance { Balance }

pub table Verdict | title: Str {
  agree           | "The assays agree"
  strained        | "The assays barely agree"
  disagree        | "The assays disagree"
  unchecked       | "Nothing is left to cross-check"
}

// Each metal that can move is one check, and finding the split uses one up, unless a wholly fixed
// metal has already decided it. Three zeros balance at any split, so they check nothing.
fn degrees_of_freedom(sample: Sample) -> Int {
  assays = sample.assays()
  is_decided = assays.any(assay => assay.is_all_fixed() and not assay.is_silent())
  checks = assays.count(assay => not assay.is_all_fixed() and not assay.is_absent())
  checks - (if is_decided { 0 } else { 1 })
}

// How often honest errors of the stated sizes would need adjustments at least this large.
pub fn chance(balance: Balance) -> F64? {
  half_misfit = adjustments.misfit(balance) / 2.0
  match degrees_of_freedom(balance.sample) {
    1 => half_misfit.sqrt().erfc()
    2 => (-half_misfit).exp()
    else => none
  }
}

// The metal is complete, and the lab found some of it.
spec fn is_found(sample: Sample, metal: Metal) -> Bool {
  sample.assay(metal) is some(assay) and (any stream: Stream { assay.reading(stream).grade > 0 })
}

spec fn can_give(sample: Sample, metal: Metal) -> Bool {
  is_found(sample, metal)
    and (any stream: Stream {
      sample.readings(metal).reading(stream)?.uncertainty is not none
    })
}

pub fn judge(balance: Balance) -> Verdict {
  // Nothing passes for a cross-check unless one metal that's there is set against another.
  claim if result != :unchecked {
    any a: Metal {
      any b: Metal {
        a != b and can_give(balance.sample, a) and is_found(balance.sample, b)
      }
    }
  }

  // Two such metals that can both move always get a verdict.
  claim every a: Metal {
    every b: Metal {
      if a != b and can_give(balance.sample, a) and can_give(balance.sample, b) {
        result != :unchecked
      }
    }
  }

  often = chance(balance) else return :unchecked
  if often >= 0.05 { :agree } else if often >= 0.01 { :strained } else { :disagree }
}

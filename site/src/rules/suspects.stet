// A bad assay drags the split with it, so the furthest move may be another metal's. Leaving each
// metal out in turn shows which one the others agree without.
import ./adjustments
import ./assay { Metal, Sample }
import ./balance { reconcile }
import ./split { Split }
import ./verdict { Verdict }

// A misfit as it's shown.
pub type Misfit = Decimal(2)

pub data Fit { split: Split, misfit: Misfit, verdict: Verdict }

// How the other two metals fit by themselves, unless they're refused.
pub data Trial { left_out: Metal, rest: Fit? }

fn trial(sample: Sample, left_out: Metal) -> Trial {
  claim result.left_out == left_out
  claim if reconcile(sample.without(left_out)) is :balanced(found) {
    result.rest is some(fit) and fit.split == found.split and fit.verdict == verdict.judge(found)
  } else {
    result.rest is none
  }

  :balanced(rest) = reconcile(sample.without(left_out)) else return Trial { left_out, rest: none }
  misfit = Misfit.read(adjustments.misfit(rest).to_fixed(2)) else panic("a misfit is under 1e15")
  Trial { left_out, rest: Fit { split: rest.split, misfit, verdict: verdict.judge(rest) } }
}

// There are none once a grade is set aside.
pub fn trials(sample: Sample) -> List<Trial> {
  claim if every metal: Metal { sample.assay(metal) is not none } {
    result == [trial(sample, :copper), trial(sample, :iron), trial(sample, :molybdenum)]
  } else {
    result.is_empty()
  }

  if Metal.all.any(metal => sample.assay(metal) is none) { return [] }
  Metal.all.map(metal => trial(sample, metal))
}

// A bad assay drags the split with it, so the furthest move may be another metal's. Leaving each
// metal out in turn shows which one the others agree without.
import ./adjustments
import ./assay { Metal, Sample, Stream }
import ./balance { Outcome, reconcile }
import ./split { Split }
import ./verdict { Verdict }

// A misfit as it's shown.
pub type Misfit = Decimal(2)

pub data Fit { split: Split, misfit: Misfit, verdict: Verdict }

// How the other two metals fit by themselves, unless they're refused.
pub data Trial { left_out: Metal, rest: Fit? }

fn trial(sample: Sample, left_out: Metal) -> Trial {
  claim result.left_out == left_out
  claim if reconcile(sample.without(left_out)) is :balanced(found) {
    result.rest is some(fit) and fit.split == found.split and fit.verdict == verdict.judge(found)
  } else {
    result.rest is none
  }

  :balanced(rest) = reconcile(sample.without(left_out)) else return Trial { left_out, rest: none }
  misfit = Misfit.read(adjustments.misfit(rest).to_fixed(2)) else panic("a misfit is under 1e15")
  Trial { left_out, rest: Fit { split: rest.split, misfit, verdict: verdict.judge(rest) } }
}

// There are none once a grade is set aside.
pub fn trials(sample: Sample) -> List<Trial> {
  claim if every metal: Metal { sample.assay(metal) is not none } {
    result == [trial(sample, :copper), trial(sample, :iron), trial(sample, :molybdenum)]
  } else {
    result.is_empty()
  }

  if Metal.all.any(metal => sample.assay(metal) is none) { return [] }
  Metal.all.map(metal => trial(sample, metal))
}

// A metal that the other two agree without, and their misfit.
pub data Suspect { metal: Metal, misfit: Misfit }

fn is_in_doubt(whole: Outcome) -> Bool {
  :balanced(found) = whole else return true
  verdict.judge(found) is :strained | :disagree
}

fn suspect(sample: Sample, it: Trial) -> Suspect? {
  (fit, assay) = (try it.rest, try sample.assay(it.left_out))
  if fit.verdict != :agree or assay.is_all_fixed() { return none }
  Suspect { metal: it.left_out, misfit: fit.misfit }
}

// `whole` is what came of the sample itself. The least misfit is first, and ties are in the order
// of the sheet.
pub fn find(sample: Sample, whole: Outcome, tried: [Trial]) -> List<Suspect> {
  spec is_doubted = whole is :refused(_)
    or (whole is :balanced(found) and verdict.judge(found) is :strained | :disagree)
  claim every named: Suspect {
    result.has(named) == (is_doubted and (any it in tried { points_to(sample, it, named) }))
  }

  claim every i in 1..result.size {
    (before, after) = (result[i - 1], result[i])
    before.misfit < after.misfit
      or (before.misfit == after.misfit and Int(before.metal) <= Int(after.metal))
  }

  if not is_in_doubt(whole) { return [] }
  tried.filter_map(it => suspect(sample, it)).sorted_by(it => (it.misfit.units, Int(it.metal)))
}

// The other two agree without this metal, and at least one of its grades isn't fixed.
spec fn points_to(sample: Sample, it: Trial, named: Suspect) -> Bool {
  it.left_out == named.metal
    and it.rest is some(fit)
    and fit.verdict == :agree
    and fit.misfit == named.misfit
    and sample.assay(named.metal) is some(assay)
    and (any stream: Stream { assay.reading(stream).uncertainty is not none })
}

pub fn advice(found: [Suspect]) -> Text? {
  names = found.map(it => it.metal.name)
  last = try names.last()
  if names.size == 1 {
    return "Check {last}: the other two metals agree without it."
  }

  "Check {names[..names.size - 1].join(", ")} or {last}: without any one of these, the rest agree."
}

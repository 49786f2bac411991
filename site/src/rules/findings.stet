// All that follows from a finished sheet.
import ./assay { Sample }
import ./balance { Balance, Refusal, reconcile }
import ./stories { Estimate, Stories, joint_estimate }
import ./suspects { Suspect, Trial }

// Every answer comes with its split's range.
pub type Conclusion = answered(Balance, joint: Estimate) | refused(Refusal)

pub data Findings {
  sample: Sample,
  conclusion: Conclusion,
  told: Stories,
  trials: List<Trial>,
  suspected: List<Suspect>,
}

pub fn Findings.new(sample: Sample) -> Findings {
  outcome = reconcile(sample)
  conclusion: Conclusion = match outcome {
    :balanced(found) => :answered(found, joint_estimate(found))
    :refused(refusal) => :refused(refusal)
  }

  told = Stories(sample, if conclusion is :answered(_, joint) { some(joint) } else { none })
  trials = suspects.trials(sample)
  Findings { sample, conclusion, told, trials, suspected: suspects.find(sample, outcome, trials) }
}

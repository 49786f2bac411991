// Assays for the tests of the rules.
import ./assay { Assay, Grade, Reading, Sample, Uncertainty }
import ./balance { Balance, reconcile }

pub fn loose(grade: Grade, uncertainty: Uncertainty) -> Reading { Reading { grade, uncertainty } }
pub fn fixed(grade: Grade) -> Reading { Reading { grade, uncertainty: none } }

pub fn assay_of(feed: Reading, concentrate: Reading, waste: Reading) -> Assay {
  Assay { feed, concentrate, waste }
}

pub fn all_fixed(feed: Grade, concentrate: Grade, waste: Grade) -> Assay {
  assay_of(fixed(feed), fixed(concentrate), fixed(waste))
}

pub fn all_loose(feed: Grade, concentrate: Grade, waste: Grade, each: Uncertainty = 0.1) -> Assay {
  assay_of(loose(feed, each), loose(concentrate, each), loose(waste, each))
}

pub fn sample_of(copper: Assay, iron: Assay, molybdenum: Assay) -> Sample {
  Sample { tonnes: 1000, copper, iron, molybdenum }
}

// The three metals imply 2.60%, 2.77% and 2.35% by themselves.
pub const ordinary = Sample {
  tonnes: 96_000,
  copper: assay_of(loose(0.82, 0.015), loose(28.4, 0.3), loose(0.085, 0.004)),
  iron: assay_of(loose(3.62, 0.08), loose(27.1, 0.4), loose(2.95, 0.07)),
  molybdenum: assay_of(loose(0.021, 0.001), loose(0.61, 0.02), loose(0.0068, 0.0005)),
}

pub fn balanced(sample: Sample) -> Balance {
  :balanced(found) = reconcile(sample) else panic("this sample should balance")
  found
}

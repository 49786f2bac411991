// Assays for the tests of the rules.
import ./assay { Assay, Grade, Reading, Sample, Uncertainty }

pub fn loose(grade: Grade, uncertainty: Uncertainty) -> Reading { Reading { grade, uncertainty } }
pub fn fixed(grade: Grade) -> Reading { Reading { grade, uncertainty: none } }

pub fn assay_of(feed: Reading, concentrate: Reading, waste: Reading) -> Assay {
  Assay { feed, concentrate, waste }
}

pub fn all_fixed(feed: Grade, concentrate: Grade, waste: Grade) -> Assay {
  assay_of(fixed(feed), fixed(concentrate), fixed(waste))
}

pub fn all_loose(feed: Grade, concentrate: Grade, waste: Grade, each: Uncertainty = 0.1) -> Assay {
  assay_of(loose(feed, each), loose(concentrate, each), loose(waste, each))
}

pub fn sample_of(copper: Assay, iron: Assay, molybdenum: Assay) -> Sample {
  Sample { tonnes: 1000, copper, iron, molybdenum }
}

// Assays for the tests of the rules.
import random
import ./assay { Assay, FeedTonnes, Grade, Metal, Reading, Readings, Sample, Stream, Uncertainty }
import ./balance { Balance, reconcile }
import ./figures { points, trimmed }
import ./link
import ./sheet { Entry, Sheet }

pub fn loose(grade: Grade, uncertainty: Uncertainty) -> Reading { Reading { grade, uncertainty } }
pub fn fixed(grade: Grade) -> Reading { Reading { grade, uncertainty: none } }

pub fn assay_of(feed: Reading, concentrate: Reading, waste: Reading) -> Assay {
  Assay { feed, concentrate, waste }
}

pub fn all_fixed(feed: Grade, concentrate: Grade, waste: Grade) -> Assay {
  assay_of(fixed(feed), fixed(concentrate), fixed(waste))
}

pub fn all_loose(feed: Grade, concentrate: Grade, waste: Grade, each: Uncertainty = 0.1) -> Assay {
  assay_of(loose(feed, each), loose(concentrate, each), loose(waste, each))
}

pub fn in_full(assay: Assay) -> Readings {
  Readings { feed: assay.feed, concentrate: assay.concentrate, waste: assay.waste }
}

// A generated Sample seldom has all nine grades, and this always does.
pub data FullSample { tonnes: FeedTonnes, copper: Assay, iron: Assay, molybdenum: Assay }

pub fn FullSample.sample(self) -> Sample {
  Sample {
    tonnes: @tonnes,
    copper: in_full(@copper),
    iron: in_full(@iron),
    molybdenum: in_full(@molybdenum),
  }
}

pub fn sample_of(copper: Assay, iron: Assay, molybdenum: Assay) -> Sample {
  FullSample { tonnes: 1000, copper, iron, molybdenum }.sample()
}

// The three metals imply 2.60%, 2.77% and 2.35% by themselves.
pub const ordinary = FullSample {
  tonnes: 96_000,
  copper: assay_of(loose(0.82, 0.015), loose(28.4, 0.3), loose(0.085, 0.004)),
  iron: assay_of(loose(3.62, 0.08), loose(27.1, 0.4), loose(2.95, 0.07)),
  molybdenum: assay_of(loose(0.021, 0.001), loose(0.61, 0.02), loose(0.0068, 0.0005)),
}.sample()

pub fn balanced(sample: Sample) -> Balance {
  :balanced(found) = reconcile(sample) else panic("this sample should balance")
  found
}

// The sheet that someone would type for this sample.
pub fn sheet_of(sample: Sample) -> Sheet {
  var typed = Sheet { tonnes: trimmed("{sample.tonnes}") }
  for metal in Metal.all {
    for stream in Stream.all {
      reading = sample.readings(metal).reading(stream) else {
        typed.entry(metal, stream).set_aside(true)
        continue
      }

      typed.entry(metal, stream) = Entry {
        grade: points(reading.grade),
        uncertainty: reading.uncertainty.map(size => points(size)) else "",
        is_fixed: reading.is_fixed(),
      }
    }
  }

  typed
}

pub fn address_of(sample: Sample) -> Text { "/#assays={link.write(sheet_of(sample))}" }

// Grades and uncertainties are spread over several powers of ten, as real ones are.
fn random_grade(edit rng: random.Rng) -> F64 { F64(10).pow(2.0 + 4.9 * rng.float()) }

// The lab misses the true grade by up to `error` times its uncertainty. One reading in five is
// fixed.
fn random_reading(edit rng: random.Rng, truth: F64, error: F64) -> Reading {
  uncertainty = truth * F64(10).pow(-2.0 * rng.float())
  grade = truth + error * uncertainty * (2.0 * rng.float() - 1.0)
  Reading {
    grade: Grade.units(grade.to_int_clamped(0, 10_000_000)),
    uncertainty: if rng.below(5) == 0 {
      none
    } else {
      Uncertainty.units(uncertainty.to_int_clamped(1, 10_000_000))
    },
  }
}

// Nine readings that have nothing to do with each other.
pub fn wild_sample(seed: u64) -> Sample {
  var rng = random.new(seed)
  it = List.filled_by(9, _ => random_reading(edit rng, random_grade(edit rng), 0.0))
  sample_of(
    assay_of(it[0], it[1], it[2]),
    assay_of(it[3], it[4], it[5]),
    assay_of(it[6], it[7], it[8]),
  )
}

fn likely_assay(edit rng: random.Rng, split: F64) -> Assay {
  (rich, poor) = (random_grade(edit rng), random_grade(edit rng))
  Assay {
    feed: random_reading(edit rng, split * rich + (1.0 - split) * poor, 2.0),
    concentrate: random_reading(edit rng, rich, 2.0),
    waste: random_reading(edit rng, poor, 2.0),
  }
}

// Bit 0 sets aside copper's feed, and bit 8 molybdenum's waste.
pub fn with_aside(sample: Sample, bits: u16) -> Sample {
  var rest = sample
  for metal in Metal.all {
    these = bits >> (3 * Int(metal))
    if (these & 1) != 0 { rest.readings(metal).feed = none }
    if (these & 2) != 0 { rest.readings(metal).concentrate = none }
    if (these & 4) != 0 { rest.readings(metal).waste = none }
  }

  rest
}

// What a lab might report of ore that really did divide.
pub fn likely_sample(seed: u64) -> Sample {
  var rng = random.new(seed)
  split = rng.float().powi(2)
  sample_of(
    likely_assay(edit rng, split),
    likely_assay(edit rng, split),
    likely_assay(edit rng, split),
  )
}

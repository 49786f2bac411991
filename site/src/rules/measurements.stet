// The nine measurements and what became of each, as step 3 and the download give them.
import ./adjustments { Adjustment }
import ./assay { Grade, Metal, Stream, Uncertainty }
import ./balance { Balance }
import ./figures { points }
import ./inference
import ./sheet { Sheet }

pub type Fate =
  // Its metal is complete, so it took part in the fit.
  | fitted(Adjustment)
  // It's the only one of its metal that's set aside, and this grade takes its place.
  | inferred(F64)
  // It's one of the two that a third is inferred from, and stays as it was measured.
  | basis_of_inference
  // Two or three of its metal's grades are set aside.
  | left_out

// One that's set aside may lack either figure. Any other lacks an uncertainty only if it's fixed.
pub data Measurement {
  metal: Metal,
  stream: Stream,
  grade: Grade?,
  uncertainty: Uncertainty?,
  is_set_aside: Bool,
  fate: Fate,
}

pub fn Measurement.grade_text(self) -> Text { points(@grade else return "") }

pub fn Measurement.uncertainty_text(self) -> Text {
  points(@uncertainty else return if @is_set_aside { "" } else { "fixed" })
}

pub fn Measurement.adjusted_text(self) -> Text {
  match @fate {
    :fitted(it) => figures.adjusted(it)
    :inferred(grade) => figures.inferred(grade)
    :basis_of_inference => @grade_text()
    :left_out => ""
  }
}

// The balance doesn't have the figures that are set aside, so those come from the sheet.
fn measurement(
  typed: Sheet,
  balance: Balance,
  metal: Metal,
  stream: Stream,
  fate: Fate,
) -> Measurement {
  reading = balance.sample.readings(metal).reading(stream)
  (grade, uncertainty) = if reading is some(it) {
    (some(it.grade), it.uncertainty)
  } else {
    (typed.grade(metal, stream), typed.uncertainty(metal, stream))
  }

  Measurement { metal, stream, grade, uncertainty, is_set_aside: reading is none, fate }
}

fn fate_if_incomplete(balance: Balance, metal: Metal, stream: Stream) -> Fate {
  if balance.flow(metal) is none { return :left_out }
  :inferred(inference.grade(balance, metal, stream) else return :basis_of_inference)
}

// The one that moved furthest is first. Incomplete metals are last, in the order of the sheet.
pub fn all(typed: Sheet, balance: Balance) -> List<Measurement> {
  var found = adjustments.ranked(balance)
    .map(it => measurement(typed, balance, it.metal, it.stream, :fitted(it)))
  for metal in Metal.all {
    if balance.sample.assay(metal) is not none { continue }
    for stream in Stream.all {
      fate = fate_if_incomplete(balance, metal, stream)
      found.push(measurement(typed, balance, metal, stream, fate))
    }
  }

  found
}

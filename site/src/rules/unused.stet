// The measurements of incomplete metals, which take no part in the fit, as step 3 and the download
// give them.
import ./assay { Metal, Stream }
import ./balance { Balance }
import ./figures { points }
import ./inference
import ./sheet { Sheet }

// A figure that's missing is blank. A metal that's left out has no adjusted grades.
pub data Unused {
  metal: Metal,
  stream: Stream,
  is_set_aside: Bool,
  measured: Text,
  uncertainty: Text,
  adjusted: Text,
}

fn unused(typed: Sheet, balance: Balance, metal: Metal, stream: Stream) -> Unused {
  measured = typed.grade(metal, stream).map(it => points(it)) else ""
  if balance.sample.readings(metal).reading(stream) is some(reading) {
    adjusted = if balance.flow(metal) is none { "" } else { measured }
    uncertainty = figures.uncertainty(reading)
    return Unused { metal, stream, is_set_aside: false, measured, uncertainty, adjusted }
  }

  uncertainty = typed.uncertainty(metal, stream).map(it => points(it)) else ""
  adjusted = inference.grade(balance, metal, stream).map(figures.inferred) else ""
  Unused { metal, stream, is_set_aside: true, measured, uncertainty, adjusted }
}

// In the order of the sheet.
pub fn all(typed: Sheet, balance: Balance) -> List<Unused> {
  incomplete = Metal.all.filter(metal => balance.sample.assay(metal) is none)
  incomplete.flat_map(metal => Stream.all.map(stream => unused(typed, balance, metal, stream)))
}

// What became of each measurement of a complete metal. All of it is read back from the balanced
// flows.
import ./assay { Metal, Reading, Stream }
import ./balance { Balance }
import ./flow { Amount }
import ./split { explains, is_blend }

// Two more places than can be entered, so that a small move still shows.
pub type FinePercent = Decimal(7)

pub data Adjustment {
  metal: Metal,
  stream: Stream,
  reading: Reading,
  adjusted: FinePercent,
  // The move, in millionths of the reading's uncertainty.
  microsigmas: Int,
  // Even a move that rounds to nothing counts.
  has_moved: Bool,
}

pub fn Adjustment.sigmas(self) -> F64 { F64(@microsigmas) / 1e6 }

pub fn Adjustment.measured(self) -> FinePercent { FinePercent.units(@reading.grade.units * 100) }

// The adjusted grade is the metal in the stream's flow over the stream's parts of the ore, to the
// nearest last place.
spec fn is_grade_of_flow(it: Adjustment, balance: Balance) -> Bool {
  metal_flow = balance.flow(it.metal) else return false
  (held, parts) = (metal_flow.amount(it.stream), balance.split.parts(it.stream))
  (it.adjusted.units * parts - held).abs() * 2 <= parts
}

// The move runs from the lab's grade to the flow's, and is counted to the nearest millionth of the
// uncertainty. A fixed reading has none.
spec fn is_move_to_flow(it: Adjustment, balance: Balance) -> Bool {
  metal_flow = balance.flow(it.metal) else return false
  (held, parts) = (metal_flow.amount(it.stream), balance.split.parts(it.stream))
  shift = held - it.reading.grade.units * 100 * parts
  if it.has_moved != (shift != 0) { return false }
  uncertainty = it.reading.uncertainty else return it.microsigmas == 0
  sigma = uncertainty.units * 100 * parts
  (it.microsigmas * sigma - shift * 1_000_000).abs() * 2 <= sigma
}

// An amount of metal, in millionths of another. A half is rounded away from zero.
fn in_millionths(shift: Int, sigma: Amount) -> Int {
  proved require shift.abs() <= sigma * 10_000_000 and sigma > 0
  claim (result * sigma - shift * 1_000_000).abs() * 2 <= sigma

  size = Int((i128(shift).abs() * 2_000_000 + sigma) / (i128(sigma) * 2))
  if shift < 0 { -size } else { size }
}

fn adjustment(balance: Balance, metal: Metal, stream: Stream) -> Adjustment {
  proved require balance.sample.assay(metal) is not none
  claim result.metal == metal and result.stream == stream
  claim balance.sample.readings(metal).reading(stream) == some(result.reading)
  claim is_grade_of_flow(result, balance) and is_move_to_flow(result, balance)
  claim 0 <= result.adjusted <= 100
  claim if result.reading.is_fixed() { result.adjusted == result.measured() }
  claim if result.has_moved { not result.reading.is_fixed() } else { result.microsigmas == 0 }

  reading = balance.sample.readings(metal).reading(stream) else never
  (held, parts) = ((balance.flow(metal) else never).amount(stream), balance.split.parts(stream))
  shift = held - flow.amount(reading.grade, parts)
  Adjustment {
    metal,
    stream,
    reading,
    adjusted: FinePercent.units((held + parts / 2) / parts),
    microsigmas: if reading.uncertainty is some(uncertainty) {
      in_millionths(shift, flow.amount(uncertainty, parts))
    } else {
      0
    },
    has_moved: shift != 0,
  }
}

// Anyone who blends the adjusted products at the split gets the adjusted feed, give or take one in
// the seventh decimal.
pub proof fn adjusted_grades_balance(balance: Balance, metal: Metal) {
  require balance.sample.assay(metal) is not none

  spec feed = adjustment(balance, metal, :feed).adjusted.units
  spec concentrate = adjustment(balance, metal, :concentrate).adjusted.units
  spec waste = adjustment(balance, metal, :waste).adjusted.units
  spec (part, whole) = (balance.split.part, balance.split.whole)
  claim (feed * whole - concentrate * part - waste * (whole - part)).abs() <= whole
}

fn of_metal(balance: Balance, metal: Metal) -> List<Adjustment> {
  claim if balance.sample.assay(metal) is some(assay) {
    result.size == 3
      and (every stream: Stream { result[Int(stream)] == adjustment(balance, metal, stream) })
      and (result[0].has_moved or result[1].has_moved or result[2].has_moved)
        != is_blend(assay, balance.split)
  } else {
    result.is_empty()
  }

  if balance.sample.assay(metal) is none { return [] }
  [
    adjustment(balance, metal, :feed),
    adjustment(balance, metal, :concentrate),
    adjustment(balance, metal, :waste),
  ]
}

fn furthest_first(all: [Adjustment]) -> List<Adjustment> {
  claim result.size == all.size
  claim every it in all { result.has(it) }
  claim every it in result { all.has(it) }
  claim (any it in result { it.has_moved }) == (any it in all { it.has_moved })
  claim every i in 1..result.size {
    result[i].microsigmas.abs() <= result[i - 1].microsigmas.abs()
  }

  claim every it in result { it.microsigmas.abs() <= result[0].microsigmas.abs() }

  all.sorted_by(it => -it.microsigmas.abs())
}

// The complete metals' measurements, with the one that moved furthest first. Ties stay in the order
// of the sheet.
pub fn ranked(balance: Balance) -> List<Adjustment> {
  claim result.size == 3 * balance.sample.assays().size
  claim every metal: Metal {
    every stream: Stream {
      (any it in result { it.metal == metal and it.stream == stream })
        == (balance.sample.assay(metal) is not none)
    }
  }

  claim every it in result {
    is_grade_of_flow(it, balance) and is_move_to_flow(it, balance)
  }

  claim every i in 1..result.size {
    result[i].microsigmas.abs() <= result[i - 1].microsigmas.abs()
  }

  claim every it in result { it.microsigmas.abs() <= result[0].microsigmas.abs() }
  claim every it in result { 0 <= it.adjusted <= 100 }
  claim every it in result {
    balance.sample.assay(it.metal) is some(assay)
      and it.reading == assay.reading(it.stream)
      and (if it.reading.is_fixed() { it.adjusted == it.measured() })
  }

  claim every it in result {
    if it.has_moved { not it.reading.is_fixed() } else { it.microsigmas == 0 }
  }

  claim (any it in result { it.has_moved }) != explains(balance.sample, balance.split)

  all = of_metal(balance, :copper) + of_metal(balance, :iron) + of_metal(balance, :molybdenum)
  furthest_first(all)
}

// The measurement that the page names as having moved furthest.
pub fn furthest(balance: Balance) -> Adjustment? {
  claim if result is some(named) {
    ranked(balance).has(named)
      and (every it in ranked(balance) { it.microsigmas.abs() <= named.microsigmas.abs() })
  }

  // "No measurement had to move" is said just when the lab's own figures balance.
  claim (result is none) == explains(balance.sample, balance.split)

  // A fixed grade is never blamed, and nor is any grade of an incomplete metal.
  claim if result is some(named) { named.reading.uncertainty is not none }
  claim if result is some(named) { balance.sample.assay(named.metal) is not none }

  all = ranked(balance)
  if all.first() is some(first) and first.has_moved { return first }

  // Every move is under a millionth of its uncertainty, so they tie with the grades that stood
  // still.
  all.first_where(it => it.has_moved)
}

// The sum of the squares of one metal's moves, in sigmas.
pub fn metal_misfit(balance: Balance, metal: Metal) -> F64 {
  of_metal(balance, metal).sum(it => it.sigmas().powi(2))
}

pub fn misfit(balance: Balance) -> F64 { Metal.all.sum(metal => metal_misfit(balance, metal)) }

// What became of each of the nine measurements. All of it is read back from the balanced flows.
import ./assay { Metal, Reading, Stream }
import ./balance { Balance }
import ./moves
import ./flow

// Two more places than can be entered, so that a small move still shows.
pub type FinePercent = Decimal(7)

pub data Adjustment {
  metal: Metal,
  stream: Stream,
  reading: Reading,
  adjusted: FinePercent,
  // The move, in millionths of the reading's uncertainty.
  microsigmas: Int,
}

pub fn Adjustment.sigmas(self) -> F64 { F64(@microsigmas) / 1e6 }

// A move that would print as 0.00 sigmas is only rounding.
pub fn Adjustment.has_moved(self) -> Bool { @microsigmas.abs() >= 5000 }

pub fn Adjustment.measured(self) -> FinePercent { FinePercent.units(@reading.grade.units * 100) }

fn adjustment(balance: Balance, metal: Metal, stream: Stream) -> Adjustment {
  claim result.metal == metal and result.stream == stream
  claim result.reading == balance.sample.assay(metal).reading(stream)
  claim 0 <= result.adjusted <= 100
  claim if result.reading.is_fixed() { result.adjusted == result.measured() }

  (reading, parts) = (balance.sample.assay(metal).reading(stream), balance.split.parts(stream))
  held = balance.flow(metal).amount(stream)
  shift = F64(held - flow.amount(reading.grade, parts)) / F64(flow.steps_per_point * parts)
  Adjustment {
    metal,
    stream,
    reading,
    adjusted: FinePercent.units((held + parts / 2) / parts),
    microsigmas: (moves.in_sigmas(reading, shift) * 1e6).round().to_int_clamped(),
  }
}

fn of_metal(balance: Balance, metal: Metal) -> List<Adjustment> {
  [
    adjustment(balance, metal, :feed),
    adjustment(balance, metal, :concentrate),
    adjustment(balance, metal, :waste),
  ]
}

// All nine, with the one that moved furthest first. Ties stay in the order of the sheet.
pub fn ranked(balance: Balance) -> List<Adjustment> {
  claim result.size == 9
  claim every metal: Metal {
    every stream: Stream {
      any it in result { it.metal == metal and it.stream == stream }
    }
  }

  claim every it in result { it.microsigmas.abs() <= result[0].microsigmas.abs() }
  claim every it in result { 0 <= it.adjusted <= 100 }
  claim every it in result {
    reading = balance.sample.assay(it.metal).reading(it.stream)
    it.reading == reading and (if reading.is_fixed() { it.adjusted == it.measured() })
  }

  all = of_metal(balance, :copper) + of_metal(balance, :iron) + of_metal(balance, :molybdenum)
  all.sorted_by(it => -it.microsigmas.abs())
}

pub fn furthest(balance: Balance) -> Adjustment? {
  first = ranked(balance)[0]
  if first.has_moved() { first } else { none }
}

// The sum of the squares of one metal's moves, in sigmas.
pub fn metal_misfit(balance: Balance, metal: Metal) -> F64 {
  of_metal(balance, metal).sum(it => it.sigmas().powi(2))
}

pub fn misfit(balance: Balance) -> F64 { Metal.all.sum(metal => metal_misfit(balance, metal)) }

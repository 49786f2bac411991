// The smallest weighted adjustments that balance one metal at a given split. This file works in
// floats, and only proposes. flow.stet makes the balance exact.
import ./assay { Assay, Reading, Stream }

// How far a reading moves, in percentage points, if it's pushed this hard. The less it's trusted
// the more it gives.
fn free_move(reading: Reading, push: F64) -> F64 {
  uncertainty = F64(reading.uncertainty else return 0.0)
  push * uncertainty * uncertainty
}

// A reading stops at 0% or 100%.
fn limited_move(reading: Reading, push: F64) -> F64 {
  free_move(reading, push).clamp(-F64(reading.grade), 100.0 - F64(reading.grade))
}

// How much a stream's grade counts in the sum "concentrate + waste - feed", which has to be zero.
fn leverage(stream: Stream, split: F64) -> F64 {
  match stream {
    :feed => -1.0
    :concentrate => split
    :waste => 1.0 - split
  }
}

// How much richer the feed is than its products blended at this split, in percentage points.
pub fn gap(assay: Assay, split: F64) -> F64 {
  above_waste = assay.feed.grade - assay.waste.grade
  F64(above_waste) - split * F64(assay.concentrate.grade - assay.waste.grade)
}

// The least-squares answer pushes on each reading by its leverage times one number, the Lagrange
// multiplier. One round finds that number unless a reading meets a limit. Then the others have to
// take up the rest, which can happen twice.
fn multiplier(assay: Assay, split: F64) -> F64 {
  var force = 0.0
  for _ in Stream.all {
    var left = gap(assay, split), give = 0.0
    for stream in Stream.all {
      (reading, lever) = (assay.reading(stream), leverage(stream, split))
      moved = limited_move(reading, force * lever)
      left -= lever * moved
      if moved == free_move(reading, force * lever) { give += lever * free_move(reading, lever) }
    }

    // Once the gap is closed, what's left is rounding, and chasing it could undo the answer.
    if give == 0.0 or left * gap(assay, split) <= 0.0 { break }
    force += left / give
  }

  force
}

// In percentage points.
pub fn best_move(assay: Assay, stream: Stream, split: F64) -> F64 {
  limited_move(assay.reading(stream), multiplier(assay, split) * leverage(stream, split))
}

// A move as a multiple of the reading's own uncertainty, which is how moves are compared.
fn in_sigmas(reading: Reading, points: F64) -> F64 {
  points / F64(reading.uncertainty else return 0.0)
}

// The sum of the squares of the three moves, in sigmas. It means nothing at a split that the fixed
// readings rule out.
pub fn misfit(assay: Assay, split: F64) -> F64 {
  force = multiplier(assay, split)
  var total = 0.0
  for stream in Stream.all {
    reading = assay.reading(stream)
    total += in_sigmas(reading, limited_move(reading, force * leverage(stream, split))).powi(2)
  }

  total
}

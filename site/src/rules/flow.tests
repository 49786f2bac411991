import ./samples { all_fixed, assay_of, loose }

test "a flow holds the adjusted grade times the stream's parts" {
  flow = settle(assay_of(loose(12, 1), loose(10, 2), loose(2, 4)), Split { part: 1, whole: 2 })
  expect flow == Flow { feed: amount(11, 2), concentrate: amount(12, 1), waste: amount(10, 1) }
}

test "three fixed readings balance at exactly a third, and at nothing near it" {
  assay = all_fixed(2, 4, 1)
  expect can_balance(assay, Split { part: 1, whole: 3 })
  expect not can_balance(assay, Split.nearest(1.0 / 3.0))
}

fn cost(flow: Flow, assay: Assay, split: Split) -> F64 {
  var total = 0.0
  for stream in Stream.all {
    (reading, parts) = (assay.reading(stream), split.parts(stream))
    shift = F64(flow.amount(stream) - amount(reading.grade, parts))
    uncertainty = reading.uncertainty else continue
    total += (shift / F64(amount(uncertainty, parts))).powi(2)
  }

  total
}

type Hundredths = Int where 1 <= it <= 99

// The cost is convex, so a flow that no small step improves is the best of all.
test "no nearby flow needs smaller adjustments" (assay: Assay, part: Hundredths) {
  split = Split { part: part * 10_000_000, whole: 1_000_000_000 }
  if not can_balance(assay, split) { return }

  best = settle(assay, split)
  for size in 8..17 {
    step = Int(10).pow(size)
    for (to_concentrate, to_waste) in [(1, 0), (-1, 0), (0, 1), (0, -1), (1, -1), (-1, 1)] {
      concentrate = Amount.of(best.concentrate + to_concentrate * step) else continue
      waste = Amount.of(best.waste + to_waste * step) else continue
      other = Flow { feed: Amount.of(concentrate + waste) else continue, concentrate, waste }
      is_allowed = Stream.all.all(stream => {
        limits = room(assay, split, stream)
        limits.least <= other.amount(stream) <= limits.most
      })

      if is_allowed {
        expect cost(best, assay, split) <= cost(other, assay, split) * (1.0 + 1e-6) + 1e-9
      }
    }
  }
}

import ./samples { all_loose, assay_of, fixed, loose }

fn expect_moves(assay: Assay, split: F64, expected: [F64]) {
  for i, stream in Stream.all {
    expect best_move(assay, stream, split).is_near(expected[i], 1e-9)
  }
}

test "a metal that already balances doesn't move" {
  expect_moves(all_loose(6, 21, 1), 0.25, [0.0, 0.0, 0.0])
}

test "each reading moves by its leverage times the square of its uncertainty" {
  // The gap is 12 - 6 = 6, and the variance is 1 + 1 + 4 = 6.
  assay = assay_of(loose(12, 1), loose(10, 2), loose(2, 4))
  expect gap(assay, 0.5) == 6.0
  expect_moves(assay, 0.5, [-1.0, 2.0, 8.0])
  expect misfit(assay, 0.5).is_near(6.0, 1e-9)
}

test "the others take up a fixed reading's share" {
  assay = assay_of(fixed(11), loose(10, 2), loose(2, 4))
  expect_moves(assay, 0.5, [0.0, 2.0, 8.0])
}

test "a grade stops at zero, and the others take up the rest" {
  // Without the limit, the waste would go from 1 to -4.
  assay = assay_of(loose(1, 1), loose(8.5, 2), loose(1, 4))
  expect_moves(assay, 0.5, [1.625, -3.25, -1.0])
}

test "a grade stops at 100%" {
  expect_moves(assay_of(fixed(60), loose(99, 20), loose(1, 0.1)), 0.5, [0.0, 1.0, 19.0])
}

test "a grade that lands just on zero stays there" {
  assay = assay_of(loose(0.00013, 43.41063), loose(0, 0.00001), fixed(0))
  expect_moves(assay, 0.01, [-0.00013, 0.0, 0.0])
}

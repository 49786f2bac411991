import ./samples { all_loose }

fn own_fraction(assay: Assay) -> F64? { own_split(assay).map(split => split.fraction()) }

test "a metal's own split follows the two-product formula" {
  expect own_fraction(all_loose(3, 21, 1)) == 0.1
}

test "a metal that gathers in the waste implies a split too" {
  expect own_fraction(all_loose(8, 2, 10)) == 0.25
}

test "a feed outside its products is flagged, and implies no split" {
  expect all_loose(22, 21, 1).outlier() == some(:richer)
  expect all_loose(0.99999, 21, 1).outlier() == some(:leaner)
  expect own_fraction(all_loose(22, 21, 1)) is none
  expect own_fraction(all_loose(0.99999, 21, 1)) is none
}

test "a feed that equals one of its products is still in range" {
  expect own_fraction(all_loose(1, 21, 1)) == 0.0
  expect own_fraction(all_loose(21, 21, 1)) == 1.0
}

test "products of one grade imply no split" {
  expect own_fraction(all_loose(5, 5, 5)) is none
  expect all_loose(5, 5, 5).outlier() is none
}

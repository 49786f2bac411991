import ./samples { all_fixed, all_loose, assay_of, fixed, loose, sample_of }

fn ends(span: Span?) -> (F64, F64)? { span.map(it => (it.low.fraction(), it.high.fraction())) }

test "with nothing fixed, every split is open" {
  expect ends(open_to_metal(all_loose(50, 21, 1))) == (0.0, 1.0)
}

test "three fixed readings leave one split, or none if the feed is out of range" {
  expect ends(open_to_metal(all_fixed(3, 21, 1))) == (0.1, 0.1)
  expect open_to_metal(all_fixed(22, 21, 1)) is none
}

test "a fixed feed and concentrate rule out splits that need a negative waste grade" {
  expect ends(open_to_metal(assay_of(fixed(2), fixed(20), loose(1, 0.1)))) == (0.0, 0.1)
}

test "two fixed metals have to agree exactly" {
  (copper, free) = (all_fixed(3, 21, 1), all_loose(3, 21, 1))
  expect ends(open_to_all(sample_of(copper, all_fixed(6, 42, 2), free))) == (0.1, 0.1)
  expect open_to_all(sample_of(copper, all_fixed(6.00001, 42, 2), free)) is none
}

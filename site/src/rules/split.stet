// How the ore divided. A split is an exact fraction, so that a metal whose three readings are all
// fixed can balance exactly, even if it asks for a third.
import ./assay { Assay, Metal, Sample, Stream }

pub const finest_whole = 1_000_000_000

pub type Parts = Int where 0 <= it <= finest_whole

// Of every `whole` parts of the feed, `part` go to the concentrate and the rest to the waste.
pub data Split { part: Parts, whole: Parts } where part <= whole and whole > 0

pub const all_waste = Split { part: 0, whole: 1 }
pub const all_concentrate = Split { part: 1, whole: 1 }

pub fn Split.nearest(fraction: F64) -> Split {
  part = (fraction * F64(finest_whole)).round().to_int_clamped(0, finest_whole)
  Split { part, whole: finest_whole }
}

pub fn Split.fraction(self) -> F64 { F64(@part) / F64(@whole) }

pub fn Split.parts(self, stream: Stream) -> Parts {
  match stream {
    :feed => @whole
    :concentrate => @part
    :waste => @whole - @part
  }
}

pub fn Split.is_at_most(self, other: Split) -> Bool { @part * other.whole <= other.part * @whole }

pub fn Split.is_same(self, other: Split) -> Bool { @part * other.whole == other.part * @whole }

// Whether the products, blended at this split, have just the feed's grade as it was measured.
pub spec fn is_blend(assay: Assay, split: Split) -> Bool {
  in_concentrate = assay.concentrate.grade.units * split.part
  in_waste = assay.waste.grade.units * (split.whole - split.part)
  assay.feed.grade.units * split.whole == in_concentrate + in_waste
}

// The split that one metal implies by itself, from the two-product formula. There's none where the
// formula would divide by zero or give a negative tonnage.
pub fn own_split(assay: Assay) -> Split? {
  claim if result is some(split) { is_blend(assay, split) }
  claim (result is none) == (assay.is_silent() or assay.outlier() is not none)

  if assay.is_silent() or assay.outlier() is not none { return none }
  Split {
    part: (assay.feed.grade - assay.waste.grade).units.abs(),
    whole: (assay.concentrate.grade - assay.waste.grade).units.abs(),
  }
}

// The flag never falls on assays that some split would explain as they stand.
pub proof fn a_blend_is_never_flagged(assay: Assay, split: Split) {
  claim if is_blend(assay, split) { assay.outlier() is none }
}

// Every complete metal balances at this split just as it was measured.
pub spec fn explains(sample: Sample, split: Split) -> Bool {
  every metal: Metal {
    if sample.assay(metal) is some(assay) { is_blend(assay, split) }
  }
}

// A metal agrees with its own split, or with any if its three grades are all the same.
fn agrees(assay: Assay, split: Split) -> Bool {
  claim result == is_blend(assay, split)

  own = own_split(assay) else return assay.outlier() is none
  own.is_same(split)
}

// Returns the split that needs no adjustment at all, if there's just one.
pub fn agreed_split(sample: Sample) -> Split? {
  claim if result is some(agreed) { explains(sample, agreed) }
  claim every split: Split {
    if explains(sample, split) and not sample.are_products_alike() {
      result is some(agreed) and agreed.is_same(split)
    }
  }

  telling = try sample.assays().first_where(assay => not assay.is_silent())
  prove every split: Split {
    if is_blend(telling, split) { own_split(telling) is some(own) and own.is_same(split) }
  }

  own = try own_split(telling)

  // Two fractions of the same size give the same blend.
  prove every split: Split {
    if explains(sample, split) { explains(sample, own) }
  }

  if sample.assays().all(assay => agrees(assay, own)) { own } else { none }
}

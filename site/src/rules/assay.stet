// What the lab reports: the grade of three metals in three streams, and how far each is trusted.

pub table Metal | label: Str   | symbol: Str {
  copper        | "Copper"     | "Cu"
  iron          | "Iron"       | "Fe"
  molybdenum    | "Molybdenum" | "Mo"
}

pub table Stream | label: Str {
  feed           | "Feed"
  concentrate    | "Concentrate"
  waste          | "Waste"
}

// Five places reach a tenth of a part per million, which molybdenum in the waste can need.
pub type Percent = Decimal(5)
pub type Grade = Percent where 0 <= it <= 100

// One standard deviation, in percentage points.
pub type Uncertainty = Percent where 0 < it <= 100

pub type Tonnes = Decimal(2)
pub type FeedTonnes = Tonnes where 0 < it <= 1_000_000_000

// A fixed reading has no uncertainty.
pub data Reading { grade: Grade, uncertainty: Uncertainty? }

pub fn Reading.is_fixed(self) -> Bool { @uncertainty is none }

// The grades that an adjustment may move this reading between.
pub fn Reading.lowest(self) -> Grade {
  if @is_fixed() { @grade } else { 0 }
}

pub fn Reading.highest(self) -> Grade {
  if @is_fixed() { @grade } else { 100 }
}

// One metal's three readings.
pub data Assay { feed: Reading, concentrate: Reading, waste: Reading }

pub fn Assay.reading(self, stream: Stream) -> Reading {
  match stream {
    :feed => @feed
    :concentrate => @concentrate
    :waste => @waste
  }
}

pub fn Assay.is_all_fixed(self) -> Bool {
  @feed.is_fixed() and @concentrate.is_fixed() and @waste.is_fixed()
}

// A metal whose two products have the same grade can't tell one split from another.
pub fn Assay.is_silent(self) -> Bool { @concentrate.grade == @waste.grade }

// The lab found none of this metal, in any stream.
pub fn Assay.is_absent(self) -> Bool {
  @feed.grade == 0 and @concentrate.grade == 0 and @waste.grade == 0
}

// One metal's three grades, whatever their uncertainties.
pub data Grades { feed: Grade, concentrate: Grade, waste: Grade }

pub type Outlier = richer | leaner

// Says whether the feed is richer or leaner than both of its products, which no blend of them is.
pub fn Grades.outlier(self) -> Outlier? {
  if @feed > @concentrate and @feed > @waste { return some(:richer) }
  if @feed < @concentrate and @feed < @waste { return some(:leaner) }
  none
}

pub fn Assay.outlier(self) -> Outlier? {
  claim (result == some(:richer)) == (@feed.grade > max(@concentrate.grade, @waste.grade))
  claim (result == some(:leaner)) == (@feed.grade < min(@concentrate.grade, @waste.grade))

  Grades { feed: @feed.grade, concentrate: @concentrate.grade, waste: @waste.grade }.outlier()
}

// One metal's readings as the sums see them. One that's set aside is none, so its figures can't
// reach any answer.
pub data Readings { feed: Reading?, concentrate: Reading?, waste: Reading? }

const all_set_aside = Readings { feed: none, concentrate: none, waste: none }

pub fn Readings.reading(self, stream: Stream) -> Reading? {
  match stream {
    :feed => @feed
    :concentrate => @concentrate
    :waste => @waste
  }
}

// A metal is complete if none of its grades is set aside.
pub fn Readings.complete(self) -> Assay? {
  claim (result is none) == (any stream: Stream { @reading(stream) is none })
  claim if result is some(assay) {
    every stream: Stream { @reading(stream) == some(assay.reading(stream)) }
  }

  Assay { feed: try @feed, concentrate: try @concentrate, waste: try @waste }
}

// The stream whose grade is inferred from the other two, if it's the only one that's set aside.
pub fn Readings.to_infer(self) -> Stream? {
  claim every stream: Stream {
    (result == some(stream)) == (every it: Stream { (@reading(it) is none) == (it == stream) })
  }

  match (@feed, @concentrate, @waste) {
    (none, some(_), some(_)) => some(:feed)
    (some(_), none, some(_)) => some(:concentrate)
    (some(_), some(_), none) => some(:waste)
    else => none
  }
}

// With two or three grades set aside, nothing can be said of where a metal went.
pub fn Readings.is_left_out(self) -> Bool {
  claim result == (any a: Stream {
    any b: Stream { a != b and @reading(a) is none and @reading(b) is none }
  })

  @complete() is none and @to_infer() is none
}

pub data Sample { tonnes: FeedTonnes, copper: Readings, iron: Readings, molybdenum: Readings }

pub fn Sample.readings(self, metal: Metal) -> edit Readings {
  match metal {
    :copper => @copper
    :iron => @iron
    :molybdenum => @molybdenum
  }
}

// There's none unless the metal is complete.
pub fn Sample.assay(self, metal: Metal) -> Assay? { @readings(metal).complete() }

// The complete metals, which alone decide the split.
pub fn Sample.assays(self) -> List<Assay> { Metal.all.filter_map(metal => @assay(metal)) }

pub fn Sample.without(self, metal: Metal) -> Sample {
  claim result.tonnes == @tonnes and result.readings(metal).is_left_out()
  claim every other: Metal { other == metal or result.readings(other) == @readings(other) }

  var rest = self
  rest.readings(metal) = all_set_aside
  rest
}

pub fn Sample.only_complete(self) -> Sample {
  var rest = self
  for metal in Metal.all {
    if @assay(metal) is none { rest = rest.without(metal) }
  }

  rest
}

pub fn Sample.are_products_alike(self) -> Bool {
  claim result == (every metal: Metal {
    if @assay(metal) is some(it) { it.concentrate.grade == it.waste.grade }
  })

  @assays().all(assay => assay.is_silent())
}

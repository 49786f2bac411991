// What the lab reports: the grade of three metals in three streams, and how far each is trusted.

pub table Metal | label: Str   | symbol: Str {
  copper        | "Copper"     | "Cu"
  iron          | "Iron"       | "Fe"
  molybdenum    | "Molybdenum" | "Mo"
}

pub table Stream | label: Str {
  feed           | "Feed"
  concentrate    | "Concentrate"
  waste          | "Waste"
}

// Five places reach a tenth of a part per million, which molybdenum in the waste can need.
pub type Percent = Decimal(5)
pub type Grade = Percent where 0 <= it <= 100

// One standard deviation, in percentage points.
pub type Uncertainty = Percent where 0 < it <= 100

pub type Tonnes = Decimal(2)
pub type FeedTonnes = Tonnes where 0 < it <= 1_000_000_000

// A fixed reading has no uncertainty.
pub data Reading { grade: Grade, uncertainty: Uncertainty? }

pub fn Reading.is_fixed(self) -> Bool { @uncertainty is none }

// The grades that an adjustment may move this reading between.
pub fn Reading.lowest(self) -> Grade {
  if @is_fixed() { @grade } else { 0 }
}

pub fn Reading.highest(self) -> Grade {
  if @is_fixed() { @grade } else { 100 }
}

// One metal's three readings.
pub data Assay { feed: Reading, concentrate: Reading, waste: Reading }

pub fn Assay.reading(self, stream: Stream) -> Reading {
  match stream {
    :feed => @feed
    :concentrate => @concentrate
    :waste => @waste
  }
}

pub fn Assay.is_all_fixed(self) -> Bool {
  @feed.is_fixed() and @concentrate.is_fixed() and @waste.is_fixed()
}

// A metal whose two products have the same grade can't tell one split from another.
pub fn Assay.is_silent(self) -> Bool { @concentrate.grade == @waste.grade }

pub type Outlier = richer | leaner

// Says whether the feed is richer or leaner than both of its products, which no blend of them is.
pub fn Assay.outlier(self) -> Outlier? {
  claim (result == some(:richer)) == (@feed.grade > max(@concentrate.grade, @waste.grade))
  claim (result == some(:leaner)) == (@feed.grade < min(@concentrate.grade, @waste.grade))

  feed = @feed.grade
  if feed > @concentrate.grade and feed > @waste.grade { return some(:richer) }
  if feed < @concentrate.grade and feed < @waste.grade { return some(:leaner) }
  none
}

pub data Sample { tonnes: FeedTonnes, copper: Assay, iron: Assay, molybdenum: Assay }

pub fn Sample.assay(self, metal: Metal) -> Assay {
  match metal {
    :copper => @copper
    :iron => @iron
    :molybdenum => @molybdenum
  }
}

pub fn Sample.assays(self) -> List<Assay> { [@copper, @iron, @molybdenum] }

pub fn Sample.are_products_alike(self) -> Bool {
  claim result
    == (every metal: Metal { @assay(metal).concentrate.grade == @assay(metal).waste.grade })

  @copper.is_silent() and @iron.is_silent() and @molybdenum.is_silent()
}

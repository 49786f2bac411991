// The assay sheet just as it's typed, which may be half filled or wrong.
import json { Json }
import ./assay { Grade, Grades, Metal, Outlier, Reading, Readings, Sample, Stream, Uncertainty }
import ./flags
import ./numerals { Mistake, read_grade, read_tonnes, read_uncertainty }

// The figures are kept while a grade is fixed or set aside, so that they're there when it's freed.
pub data Entry is Json {
  grade: Text = "",
  uncertainty: Text = "",
  is_fixed: Bool = false,
  is_set_aside: Bool = false,
} where not (is_fixed and is_set_aside)

// Another tab may have just set the grade aside, or fixed it, and then these do nothing.
pub fn Entry.fix(edit self, is_fixed: Bool) {
  if not @is_set_aside { @is_fixed = is_fixed }
}

pub fn Entry.set_aside(edit self, is_set_aside: Bool) {
  if not @is_fixed { @is_set_aside = is_set_aside }
}

pub data Entries is Json {
  feed: Entry = Entry {},
  concentrate: Entry = Entry {},
  waste: Entry = Entry {},
}

pub data Sheet is Json {
  tonnes: Text = "",
  copper: Entries = Entries {},
  iron: Entries = Entries {},
  molybdenum: Entries = Entries {},
}

fn Sheet.entries(self, metal: Metal) -> edit Entries {
  match metal {
    :copper => @copper
    :iron => @iron
    :molybdenum => @molybdenum
  }
}

pub fn Sheet.entry(self, metal: Metal, stream: Stream) -> edit Entry {
  match stream {
    :feed => @entries(metal).feed
    :concentrate => @entries(metal).concentrate
    :waste => @entries(metal).waste
  }
}

pub type Field = tonnes | grade(Metal, Stream) | uncertainty(Metal, Stream)

pub fn Field.label(self) -> Text {
  match self {
    :tonnes => "Ore fed, in tonnes"
    :grade(metal, stream) => "{metal.label} grade in the {stream.name}"
    :uncertainty(metal, stream) => "{metal.label} uncertainty in the {stream.name}"
  }
}

pub fn Sheet.text(self, field: Field) -> edit Text {
  match field {
    :tonnes => @tonnes
    :grade(metal, stream) => @entry(metal, stream).grade
    :uncertainty(metal, stream) => @entry(metal, stream).uncertainty
  }
}

pub fn Sheet.is_set_aside(self, field: Field) -> Bool {
  match field {
    :tonnes => false
    :grade(metal, stream) | :uncertainty(metal, stream) => @entry(metal, stream).is_set_aside
  }
}

pub fn Sheet.mistake(self, field: Field) -> Mistake? {
  claim (result is none) == match field {
    :tonnes => read_tonnes(@tonnes) succeeds
    :grade(metal, stream) =>
      @entry(metal, stream).is_set_aside or read_grade(@entry(metal, stream).grade) succeeds
    :uncertainty(metal, stream) => @entry(metal, stream).is_set_aside
      or @entry(metal, stream).is_fixed
      or read_uncertainty(@entry(metal, stream).uncertainty) succeeds
  }

  if @is_set_aside(field) { return none }
  text = @text(field)
  {
    match field {
      :tonnes => _ = read_tonnes(text)
      :grade(_, _) => _ = read_grade(text)
      :uncertainty(metal, stream) => if not @entry(metal, stream).is_fixed {
        _ = read_uncertainty(text)
      }
    }
  } catch mistake {
    return mistake
  }

  none
}

// The fields that have to be filled in or corrected, in the order of the sheet.
pub fn Sheet.unfinished(self) -> List<Field> {
  var fields: List<Field> = [:tonnes]
  for metal in Metal.all {
    for stream in Stream.all {
      fields += [:grade(metal, stream), :uncertainty(metal, stream)]
    }
  }

  fields.filter(field => @mistake(field) is not none)
}

// The reading has the entry's grade, and its uncertainty unless the entry is marked as fixed.
// There's none just when the entry is set aside.
spec fn is_read_from(found: Reading?, entry: Entry) -> Bool {
  reading = found else return entry.is_set_aside
  if entry.is_set_aside { return false }
  has_uncertainty = if entry.is_fixed {
    reading.uncertainty is none
  } else {
    read_uncertainty(entry.uncertainty) returns size and reading.uncertainty == some(size)
  }

  has_uncertainty and read_grade(entry.grade) returns grade and reading.grade == grade
}

spec fn is_valid(entry: Entry) -> Bool {
  if entry.is_set_aside { return true }
  read_grade(entry.grade) succeeds
    and (entry.is_fixed or read_uncertainty(entry.uncertainty) succeeds)
}

fn Entry.read(self) -> Reading? fails Mistake {
  claim if succeeds { is_read_from(result, self) }
  claim succeeds == is_valid(self)

  if @is_set_aside { return none }
  grade = read_grade(@grade)
  if @is_fixed { return Reading { grade, uncertainty: none } }
  Reading { grade, uncertainty: read_uncertainty(@uncertainty) }
}

// The lab's figure in a grade's field, if it can be read, even if it's set aside.
pub fn Sheet.grade(self, metal: Metal, stream: Stream) -> Grade? {
  claim if read_grade(@entry(metal, stream).grade) returns grade {
    result == some(grade)
  } else {
    result is none
  }

  read_grade(@entry(metal, stream).grade) catch _ { return none }
}

pub fn Sheet.uncertainty(self, metal: Metal, stream: Stream) -> Uncertainty? {
  read_uncertainty(@entry(metal, stream).uncertainty) catch _ { return none }
}

pub fn Sheet.grades(self, metal: Metal) -> Grades? {
  Grades {
    feed: try @grade(metal, :feed),
    concentrate: try @grade(metal, :concentrate),
    waste: try @grade(metal, :waste),
  }
}

// This needs only the metal's three grades, so the flag shows before the sheet is finished.
pub fn Sheet.outlier(self, metal: Metal) -> Outlier? {
  claim if read_grade(@text(:grade(metal, :feed))) returns feed
      and read_grade(@text(:grade(metal, :concentrate))) returns concentrate
      and read_grade(@text(:grade(metal, :waste))) returns waste {
    (result == some(:richer)) == (feed > concentrate and feed > waste)
      and (result == some(:leaner)) == (feed < concentrate and feed < waste)
  } else {
    result is none
  }

  (try @grades(metal)).outlier()
}

// The flags beside the fields are the ones in the answer, and go by the grades that are in the
// sums.
pub proof fn the_flags_agree(sheet: Sheet, metal: Metal, side: Outlier) {
  claim (sheet.outlier(metal) == some(side))
    == flags.on_lab_figures(sheet).has(:out_of_range(metal, side))
  claim if sheet.sample() is some(sample) and sample.assay(metal) is some(assay) {
    sheet.outlier(metal) == assay.outlier()
  }
}

fn Sheet.readings(self, metal: Metal) -> Readings? {
  claim (result is not none) == (every stream: Stream { is_valid(@entry(metal, stream)) })
  claim if result is some(readings) {
    every stream: Stream {
      is_read_from(readings.reading(stream), @entry(metal, stream))
    }
  }

  Entries { feed, concentrate, waste } = @entries(metal)
  (Readings { feed: feed.read(), concentrate: concentrate.read(), waste: waste.read() }) catch _ {
    return none
  }
}

pub fn Sheet.sample(self) -> Sample? {
  // Every figure in the sums comes from its own field, and just what's marked as fixed is fixed.
  claim if result is some(sample) { read_tonnes(@tonnes) returns fed and sample.tonnes == fed }
  claim if result is some(sample) {
    every metal: Metal {
      every stream: Stream {
        is_read_from(sample.readings(metal).reading(stream), @entry(metal, stream))
      }
    }
  }

  // A sheet is turned down only for a figure that can't be read.
  spec are_entries_valid = every metal: Metal {
    every stream: Stream { is_valid(@entry(metal, stream)) }
  }

  claim (result is not none) == (read_tonnes(@tonnes) succeeds and are_entries_valid)

  Sample {
    tonnes: read_tonnes(@tonnes) catch _ { return none },
    copper: try @readings(:copper),
    iron: try @readings(:iron),
    molybdenum: try @readings(:molybdenum),
  }
}

spec fn differ_only_aside(a: Entry, b: Entry) -> Bool {
  a == b or (a.is_set_aside and b.is_set_aside)
}

// Every split, tonnage, adjusted grade and verdict is worked out from the sample alone.
pub proof fn a_set_aside_figure_has_no_effect(sheet: Sheet, other: Sheet) {
  require sheet.tonnes == other.tonnes
  require every metal: Metal {
    every stream: Stream {
      differ_only_aside(sheet.entry(metal, stream), other.entry(metal, stream))
    }
  }

  claim sheet.sample() == other.sample()
}

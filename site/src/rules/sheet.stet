// The assay sheet just as it's typed, which may be half filled or wrong.
import json { Json }
import ./assay { Assay, Metal, Outlier, Reading, Sample, Stream }
import ./numerals { Mistake, read_grade, read_tonnes, read_uncertainty }

// The uncertainty is kept while a grade is fixed, so that it's there when the grade is freed.
pub data Entry is Json { grade: Text = "", uncertainty: Text = "", is_fixed: Bool = false }

pub data Entries is Json {
  feed: Entry = Entry {},
  concentrate: Entry = Entry {},
  waste: Entry = Entry {},
}

pub data Sheet is Json {
  tonnes: Text = "",
  copper: Entries = Entries {},
  iron: Entries = Entries {},
  molybdenum: Entries = Entries {},
}

fn Sheet.entries(self, metal: Metal) -> edit Entries {
  match metal {
    :copper => @copper
    :iron => @iron
    :molybdenum => @molybdenum
  }
}

pub fn Sheet.entry(self, metal: Metal, stream: Stream) -> edit Entry {
  match stream {
    :feed => @entries(metal).feed
    :concentrate => @entries(metal).concentrate
    :waste => @entries(metal).waste
  }
}

pub type Field = tonnes | grade(Metal, Stream) | uncertainty(Metal, Stream)

pub fn Field.label(self) -> Text {
  match self {
    :tonnes => "Ore fed, in tonnes"
    :grade(metal, stream) => "{metal.label} grade in the {stream.name}"
    :uncertainty(metal, stream) => "{metal.label} uncertainty in the {stream.name}"
  }
}

pub fn Sheet.text(self, field: Field) -> edit Text {
  match field {
    :tonnes => @tonnes
    :grade(metal, stream) => @entry(metal, stream).grade
    :uncertainty(metal, stream) => @entry(metal, stream).uncertainty
  }
}

pub fn Sheet.mistake(self, field: Field) -> Mistake? {
  text = @text(field)
  {
    match field {
      :tonnes => _ = read_tonnes(text)
      :grade(_, _) => _ = read_grade(text)
      :uncertainty(metal, stream) => if not @entry(metal, stream).is_fixed {
        _ = read_uncertainty(text)
      }
    }
  } catch mistake {
    return mistake
  }

  none
}

// The fields that have to be filled in or corrected, in the order of the sheet.
pub fn Sheet.unfinished(self) -> List<Field> {
  var fields: List<Field> = [:tonnes]
  for metal in Metal.all {
    for stream in Stream.all {
      fields += [:grade(metal, stream), :uncertainty(metal, stream)]
    }
  }

  fields.filter(field => @mistake(field) is not none)
}

fn Entry.read(self) -> Reading fails Mistake {
  claim if succeeds { result.is_fixed() == @is_fixed }

  grade = read_grade(@grade)
  if @is_fixed { return Reading { grade, uncertainty: none } }
  Reading { grade, uncertainty: read_uncertainty(@uncertainty) }
}

// This needs only the metal's three grades, so the flag shows before the sheet is finished.
pub fn Sheet.outlier(self, metal: Metal) -> Outlier? {
  var grades = Sheet { ..self }
  for stream in Stream.all { grades.entry(metal, stream).is_fixed = true }
  (try grades.assay(metal)).outlier()
}

fn Sheet.assay(self, metal: Metal) -> Assay? {
  Entries { feed, concentrate, waste } = @entries(metal)
  (Assay { feed: feed.read(), concentrate: concentrate.read(), waste: waste.read() }) catch _ {
    return none
  }
}

pub fn Sheet.sample(self) -> Sample? {
  // What's marked as fixed on the sheet is what's fixed in the sums.
  claim if result is some(sample) {
    every metal: Metal {
      every stream: Stream {
        sample.assay(metal).reading(stream).is_fixed() == @entry(metal, stream).is_fixed
      }
    }
  }

  Sample {
    tonnes: read_tonnes(@tonnes) catch _ { return none },
    copper: try @assay(:copper),
    iron: try @assay(:iron),
    molybdenum: try @assay(:molybdenum),
  }
}

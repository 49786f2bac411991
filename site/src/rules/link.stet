// A sample as a short text for a link: the tonnes, and then each grade and its uncertainty.
import ./assay { Metal, Sample, Stream }
import ./figures { points }
import ./numerals { trimmed }
import ./sheet { Entry, Sheet }

const fixed_mark = "fixed"

// A link that's been cut short could still end in a valid number, so it has a last word.
const ending = "_end"

pub fn write(sample: Sample) -> Text {
  var parts: List<Text> = [trimmed("{sample.tonnes}")]
  for assay in sample.assays() {
    for stream in Stream.all {
      reading = assay.reading(stream)
      parts.push(points(reading.grade))
      parts.push(reading.uncertainty.map(size => points(size)) else fixed_mark)
    }
  }

  parts.join("_") + ending
}

pub fn read(text: Str) -> Sheet? {
  parts = (try text.strip_suffix(ending)).split('_').list()
  if parts.size != 19 { return none }

  var found = Sheet { tonnes: parts[0] }, at = 1
  for metal in Metal.all {
    for stream in Stream.all {
      is_fixed = parts[at + 1] == fixed_mark
      uncertainty = if is_fixed { "" } else { parts[at + 1] }
      found.entry(metal, stream) = Entry { grade: parts[at], uncertainty, is_fixed }
      at += 2
    }
  }

  if found.sample() is none { none } else { found }
}

test "a link gives back its sample" (sample: Sample) {
  expect read(write(sample))?.sample() == sample
}

test "no part of a link is a link" (sample: Sample) {
  text = write(sample)
  for size in 0..text.size { expect read(text.first_bytes(size)) is none }
}

test "a link with a figure too many, too few or unreadable is refused" {
  figures = "_1_0.1".repeat(9)
  expect read("10{figures}_end") is not none
  for damaged in ["10{figures}_1", "10{figures.first_bytes(50)}", "ten{figures}", "0{figures}"] {
    expect read("{damaged}_end") is none
  }
}

// A sheet as a short text for a link: the tonnes, and then each grade and its uncertainty.
import ./assay { Metal, Percent, Stream }
import ./figures { points }
import ./numerals { read_tonnes, trimmed }
import ./sheet { Entry, Sheet }

const fixed_mark = "fixed"

// A link that's been cut short could still end in a valid number, so it has a last word.
const ending = "_end"

// It stands for a figure that can't be read.
const blank_mark = "blank"

fn figure(percent: Percent?) -> Text { points(percent else return blank_mark) }

pub fn write(typed: Sheet) -> Text {
  var parts: List<Text> = [trimmed("{read_tonnes(typed.tonnes)}") catch _ { blank_mark }]
  for metal in Metal.all {
    for stream in Stream.all {
      is_fixed = typed.entry(metal, stream).is_fixed
      parts.push(figure(typed.grade(metal, stream)))
      parts.push(if is_fixed { fixed_mark } else { figure(typed.uncertainty(metal, stream)) })
    }
  }

  parts.join("_") + ending
}

pub fn read(text: Str) -> Sheet? {
  parts = (try text.strip_suffix(ending)).split('_').list()
  if parts.size != 19 { return none }

  var found = Sheet { tonnes: parts[0] }, at = 1
  for metal in Metal.all {
    for stream in Stream.all {
      is_fixed = parts[at + 1] == fixed_mark
      uncertainty = if is_fixed { "" } else { parts[at + 1] }
      found.entry(metal, stream) = Entry { grade: parts[at], uncertainty, is_fixed }
      at += 2
    }
  }

  if found.sample() is none { none } else { found }
}

// A sheet as a short text for a link: the tonnes, and then each grade and its uncertainty.
import ./assay { Metal, Percent, Stream }
import ./figures { points, trimmed }
import ./numerals { read_grade, read_tonnes, read_uncertainty }
import ./sheet { Entry, Sheet }

const fixed_mark = "fixed"

// It goes before a grade that's set aside.
const aside_mark = "aside-"

// A link that's been cut short could still end in a valid number, so it has a last word.
const ending = "_end"

// It stands for a figure that can't be read.
const blank_mark = "blank"

fn figure(percent: Percent?) -> Text { points(percent else return blank_mark) }

pub fn write(typed: Sheet) -> Text {
  var parts: List<Text> = [trimmed("{read_tonnes(typed.tonnes)}") catch _ { blank_mark }]
  for metal in Metal.all {
    for stream in Stream.all {
      entry = typed.entry(metal, stream)
      mark = if entry.is_set_aside { aside_mark } else { "" }
      parts.push("{mark}{figure(typed.grade(metal, stream))}")
      parts.push(if entry.is_fixed { fixed_mark } else { figure(typed.uncertainty(metal, stream)) })
    }
  }

  parts.join("_") + ending
}

fn read_entry(grade: Str, uncertainty: Str) -> Entry? {
  if grade.strip_prefix(aside_mark) is some(behind) { return read_aside(behind, uncertainty) }
  if uncertainty == fixed_mark {
    Entry { grade, is_fixed: true }
  } else {
    Entry { grade, uncertainty }
  }
}

// The sheet would take any text here, but in a link it's a sign of damage.
fn read_aside(grade: Str, uncertainty: Str) -> Entry? {
  var found = Entry { is_set_aside: true }
  if grade != blank_mark {
    _ = read_grade(grade) catch _ { return none }
    found.grade = grade
  }

  if uncertainty != blank_mark {
    _ = read_uncertainty(uncertainty) catch _ { return none }
    found.uncertainty = uncertainty
  }

  found
}

pub fn read(text: Str) -> Sheet? {
  parts = (try text.strip_suffix(ending)).split('_').list()
  if parts.size != 19 { return none }

  var found = Sheet { tonnes: parts[0] }, at = 1
  for metal in Metal.all {
    for stream in Stream.all {
      found.entry(metal, stream) = try read_entry(parts[at], parts[at + 1])
      at += 2
    }
  }

  if found.sample() is none { none } else { found }
}

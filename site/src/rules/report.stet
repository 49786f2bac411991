// The balance as a CSV file, with a row for each material in each stream.
import csv
import ./adjustments { Adjustment }
import ./assay { Stream }
import ./balance { Balance }
import ./bands { Material }
import ./figures

const header: List<Text> = [
  "Material", "Stream", "Tonnes", "Share %", "Lab grade %", "Uncertainty", "Adjusted grade %",
  "Moved (sigmas)",
]

fn grade_cells(adjustment: Adjustment?) -> List<Text> {
  it = adjustment else return ["", "", "", ""]
  [
    figures.points(it.reading.grade),
    figures.uncertainty(it.reading),
    figures.adjusted(it),
    it.sigmas().to_fixed(2),
  ]
}

pub fn as_csv(balance: Balance) -> Text {
  moved = adjustments.ranked(balance)
  var out = csv.Writer.for_programs(',')
  out.write_row(header)
  for material in Material.all {
    for stream in Stream.all {
      tonnes = material.tonnes(balance).text(stream).replace(",", "")
      share = material.percentages(balance)?.text(stream) else ""
      adjustment = moved.first_where(it => material.metal == it.metal and it.stream == stream)
      out.write_row([material.label, stream.label, tonnes, share] + grade_cells(adjustment))
    }
  }

  out.take_text()
}

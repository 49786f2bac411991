// The balance as a CSV file, with a row for each material in each stream.
import csv
import ./assay { Metal, Stream }
import ./balance { Balance }
import ./bands { Material }
import ./figures { ungrouped }
import ./flags { Flag }
import ./measurements { Measurement }
import ./sheet { Sheet }
import ./stories { joint_estimate }
import ./suspects
import ./tally { Decimals }
import ./verdict

const header: List<Text> = [
  "Material", "Stream", "Tonnes", "Share %", "Lab grade %", "Uncertainty", "Adjusted grade %",
  "Moved (sigmas)", "Notes",
]

fn grade_cells(it: Measurement) -> List<Text> {
  moved = match it.fate {
    :fitted(adjustment) => adjustment.sigmas().round_to(2).to_fixed(2)
    :basis_of_inference => "0.00"
    :inferred(_) | :left_out => ""
  }

  uncertainty = if it.is_set_aside { "set aside" } else { it.uncertainty_text() }
  [it.grade_text(), uncertainty, it.adjusted_text(), moved]
}

// The metal and the stream whose row a flag goes in. The rows of all the ore have no metal.
fn row_of(flag: Flag) -> (Metal?, Stream) {
  match flag {
    :out_of_range(metal, _) | :left_out(metal) => (metal, :feed)
    :inferred(it) => (it.metal, :feed)
    :lab_total_over_100(stream) | :adjusted_total_over_100(stream) => (none, stream)
    :products_reversed => (some(:copper), :concentrate)
    :poorly_known(_) => (none, :concentrate)
  }
}

// The verdict, and then any suspects.
fn judgment(balance: Balance) -> List<Text> {
  found = suspects.find(balance.sample, :balanced(balance), suspects.trials(balance.sample))
  var said: List<Text> = ["{verdict.judge(balance).title}."]
  if suspects.advice(found) is some(advice) { said.push(advice) }
  said
}

// The first row also has the judgment.
fn notes(
  typed: Sheet,
  balance: Balance,
  raised: [Flag],
  material: Material,
  stream: Stream,
) -> Text {
  var found =
    raised.filter(it => row_of(it) == (material.metal, stream)).map(it => it.describe(typed))
  if material == :ore and stream == :feed { found = judgment(balance) + found }
  found.join(" ")
}

pub fn as_csv(typed: Sheet, balance: Balance, decimals: Decimals) -> Text {
  measured = measurements.all(typed, balance)
  raised = flags.for_answer(typed, balance, joint_estimate(balance))
  var out = csv.Writer.for_programs(',')
  out.write_row(header)
  for material in Material.all {
    for stream in Stream.all {
      tonnes = ungrouped(material.tonnes(balance, decimals)?.text(stream) else "")
      share = material.percentages(balance)?.text(stream) else ""
      found = measured.first_where(it => material.metal == it.metal and it.stream == stream)
      grades = found.map(grade_cells) else ["", "", "", ""]
      cells = [material.label, stream.label, tonnes, share] + grades
      out.write_row(cells + [notes(typed, balance, raised, material, stream)])
    }
  }

  out.take_text()
}

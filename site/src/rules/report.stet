// The balance as a CSV file, with a row for each material in each stream.
import csv
import ./adjustments { Adjustment }
import ./assay { Metal, Stream }
import ./balance { Balance }
import ./bands { Material }
import ./flags { Flag }
import ./figures
import ./numerals { ungrouped }
import ./sheet { Sheet }
import ./stories { joint_estimate }
import ./suspects
import ./tally { Decimals }
import ./unused { Unused }
import ./verdict

const header: List<Text> = [
  "Material", "Stream", "Tonnes", "Share %", "Lab grade %", "Uncertainty", "Adjusted grade %",
  "Moved (sigmas)", "Notes",
]

fn grade_cells(adjustment: Adjustment?) -> List<Text> {
  it = adjustment else return ["", "", "", ""]
  [
    figures.points(it.reading.grade),
    figures.uncertainty(it.reading),
    figures.adjusted(it),
    it.sigmas().round_to(2).to_fixed(2),
  ]
}

fn unused_cells(it: Unused) -> List<Text> {
  if it.is_set_aside { return [it.measured, "set aside", it.adjusted, ""] }
  [it.measured, it.uncertainty, it.adjusted, if it.adjusted.is_empty() { "" } else { "0.00" }]
}

// The metal and the stream whose row a flag goes in. The rows of all the ore have no metal.
fn row_of(flag: Flag) -> (Metal?, Stream) {
  match flag {
    :out_of_range(metal, _) | :left_out(metal) => (metal, :feed)
    :inferred(it) => (it.metal, :feed)
    :lab_total_over_100(stream) | :adjusted_total_over_100(stream) => (none, stream)
    :products_reversed => (some(:copper), :concentrate)
    :poorly_known(_) => (none, :concentrate)
  }
}

// The verdict, and then any suspects.
fn judgment(balance: Balance) -> List<Text> {
  found = suspects.find(balance.sample, :balanced(balance), suspects.trials(balance.sample))
  var said: List<Text> = ["{verdict.judge(balance).title}."]
  if suspects.advice(found) is some(advice) { said.push(advice) }
  said
}

// The first row also has the judgment.
fn notes(
  typed: Sheet,
  balance: Balance,
  raised: [Flag],
  material: Material,
  stream: Stream,
) -> Text {
  var found =
    raised.filter(it => row_of(it) == (material.metal, stream)).map(it => it.describe(typed))
  if material == :ore and stream == :feed { found = judgment(balance) + found }
  found.join(" ")
}

pub fn as_csv(typed: Sheet, balance: Balance, decimals: Decimals) -> Text {
  (moved, unmoved) = (adjustments.ranked(balance), unused.all(typed, balance))
  raised = flags.for_answer(typed, balance, joint_estimate(balance))
  var out = csv.Writer.for_programs(',')
  out.write_row(header)
  for material in Material.all {
    for stream in Stream.all {
      tonnes = ungrouped(material.tonnes(balance, decimals)?.text(stream) else "")
      share = material.percentages(balance)?.text(stream) else ""
      adjustment = moved.first_where(it => material.metal == it.metal and it.stream == stream)
      other = unmoved.first_where(it => material.metal == it.metal and it.stream == stream)
      grades = other.map(unused_cells) else grade_cells(adjustment)
      cells = [material.label, stream.label, tonnes, share] + grades
      out.write_row(cells + [notes(typed, balance, raised, material, stream)])
    }
  }

  out.take_text()
}

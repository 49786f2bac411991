// The nine measurements, and how far each had to move.
import fields
import extra/data_table { column }
import ../rules/adjustments { Adjustment }
import ../rules/assay { Metal, Stream }
import ../rules/balance { Balance }
import ../rules/figures
import ../rules/measurements { Measurement }
import ../rules/sheet { Sheet }
import ../rules/verdict
import ./element { Element }
import ./step { Step }

// The bars reach at least this many sigmas each way, so that small moves look small.
const least_reach = 3.0

data Row {
  metal: Metal,
  stream: Stream,
  measurement: Text,
  measured: Text,
  uncertainty: Text,
  adjusted: Text,
  moved: Text,
  is_inferred: Bool,
  // An incomplete metal has neither of these, so it's last however they're sorted.
  sigmas: F64?,
  distance: F64?,
}

Row is fields.Fields

const columns: List<data_table.Column> = [
  column("measurement", "Measurement"),
  column("measured", "Lab %", sortable: false, numeric: true),
  column("uncertainty", "±", sortable: false, numeric: true),
  column("adjusted", "Adjusted", sortable: false, numeric: true),
  column("moved", "Moved", sortable: false, numeric: true),
  column("distance", "In σ"),
]

fn row_for(it: Measurement) -> Row {
  fitted = if it.fate is :fitted(adjustment) { some(adjustment) } else { none }
  Row {
    metal: it.metal,
    stream: it.stream,
    measurement: figures.measurement(it.metal, it.stream),
    measured: it.grade_text(),
    uncertainty: it.uncertainty_text(),
    adjusted: it.adjusted_text(),
    moved: fitted.map(figures.moved) else if it.is_set_aside { "set aside" } else { "not used" },
    is_inferred: it.fate is :inferred(_),
    sigmas: fitted?.sigmas(),
    distance: fitted?.sigmas().abs(),
  }
}

fn is_row_of(row: Row, adjustment: Adjustment?) -> Bool {
  adjustment is some(it) and it.metal == row.metal and it.stream == row.stream
}

pub view AdjustmentTable(typed: Sheet, balance: Balance) {
  live rows = measurements.all(typed, balance).map(row_for)
  live furthest = adjustments.furthest(balance)
  live reach = max(least_reach, @furthest?.sigmas().abs() else 0.0)
  live table = data_table.table(@rows, row => row.measurement, columns, default_sort: "-distance")

  <Step id="adjustments" title="What had to move">
    <p class="explanation">
      "Each move is measured against its own uncertainty, σ, so that a trace metal and a major one compare fairly. {odds(balance)}"
    </p>
    <data_table.Table table={@table} label="Adjustments" cards={false} class="moves">
      view cell(row, field) {
        match field {
          "measurement" => <span class="measurement" class.furthest={is_row_of(row, @furthest)}>
            <Element metal={row.metal}/>
            <span class="words">
              <span class="metal-name">"{row.metal.label} in the "</span>{row.stream.name}
            </span>
          </span>
          "adjusted" => {
            "{row.adjusted}"
            if row.is_inferred { <small class="inferred">" inferred"</small> }
          }
          "distance" => if row.sigmas is some(sigmas) {
            <SigmaBar metal={row.metal} sigmas={sigmas} reach={@reach}/>
          } else {
            <span class="no-move">{row.moved}</span>
          }
          else => "{@table.cell_text(row, field)}"
        }
      }
    </data_table.Table>
  </Step>
}

fn odds(balance: Balance) -> Text {
  chance = verdict.chance(balance) else return ""
  often = if chance < 0.01 {
    "less than 1 shift"
  } else if chance > 0.99 {
    "more than 99 shifts"
  } else {
    "about {(chance * 100.0).round().to_int_clamped().with_noun("shift", "shifts")}"
  }

  "Ordinary lab error would need this much adjustment, or more, on {often} in 100."
}

view SigmaBar(metal: Metal, sigmas: F64, reach: F64) {
  width = (50.0 * sigmas.abs() / reach).round_to(1)

  <span class="sigmas tint-{metal.name}">
    <span class="track">
      <span
        class="bar"
        style.left="{if sigmas < 0.0 { 50.0 - width } else { 50.0 }}%"
        style.width="{width}%"
      ></span>
    </span>
    <span>{figures.signed_sigmas(sigmas)}</span>
  </span>
}

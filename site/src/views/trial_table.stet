// What each pair of metals says without the third.
import fields
import extra/data_table { column }
import ../rules/assay { Metal }
import ../rules/figures { split_percent }
import ../rules/suspects { Trial }
import ./element { Element }

data Row { metal: Metal, split: Text = "", misfit: Text = "", verdict: Text = "No answer" }

Row is fields.Fields

const columns: List<data_table.Column> = [
  column("metal", "Without", sortable: false),
  column("split", "Split", sortable: false, numeric: true),
  column("misfit", "Misfit", sortable: false, numeric: true),
  column("verdict", "Verdict", sortable: false),
]

fn row_for(it: Trial) -> Row {
  fit = it.rest else return Row { metal: it.left_out }
  Row {
    metal: it.left_out,
    split: split_percent(fit.split.fraction()),
    misfit: "{fit.misfit}",
    verdict: fit.verdict.title,
  }
}

pub view TrialTable(trials: List<Trial>) {
  live rows = trials.map(row_for)
  live table = data_table.table(@rows, row => row.metal.name, columns)

  <div class="trials">
    <h3>"Leave one metal out"</h3>
    <p class="explanation">"Each row is what the other two metals give by themselves."</p>
    <data_table.Table table={@table} label="Leave one metal out" cards={false}>
      view cell(row, field) {
        match field {
          "metal" => <span class="left-out">
            <Element metal={row.metal}/><span class="metal-name">{row.metal.label}</span>
          </span>
          else => "{@table.cell_text(row, field)}"
        }
      }
    </data_table.Table>
  </div>
}

// Every score, with a row for each criterion and a column for each option.
import fields
import icons { Icon }
import extra/data_table
import ../../share/figures { Cell, Figures, top_mark }
import ../../share/standings
import ../../src/worksheets { Sheet }
import ./range_bar { RangeBar }
import ./wording

// The last row has the totals, and no criterion.
data Row { criterion_id: Text?, name: Text, weight: Text }

Row is fields.Fields

fn rows_of(figures: Figures) -> List<Row> {
  var rows = figures.criteria.map((id, it) => Row {
    criterion_id: id,
    name: it.name,
    weight: "×{it.weight}",
  })

  rows.push(Row { criterion_id: none, name: "Possible total", weight: "" })
  rows
}

// An option's column is named by the option's id. Compact columns share what a 1280-pixel screen
// has.
fn columns_of(figures: Figures, is_compact: Bool) -> List<data_table.Column> {
  (name, weight, score) = if is_compact {
    (140, 60, 930 / figures.options.size)
  } else {
    (190, 72, 164)
  }

  var columns: List<data_table.Column> = [
    data_table.column("name", "Criterion", sortable: false, width: name, cell_class: "wrap"),
    data_table.column("weight", "Weight", sortable: false, width: weight),
  ]
  for id, option in figures.options {
    columns.push(data_table.column(id, option.name, width: score, has_data: false))
  }

  columns
}

// Five options fit a 1280-pixel screen as they are. More are made to fit it too.
pub view ScoreGrid(sheet: Sheet, on.open: Cell) {
  live figures = sheet.figures
  live is_compact = @figures.options.size > 5
  live totals = standings.totals(@figures)
  live table = data_table.table(
    rows_of(@figures),
    row => row.criterion_id else "",
    columns_of(@figures, @is_compact),
  )

  <data_table.Table
    table={@table}
    label="Scores"
    class="score-grid pin-first"
    class.compact={@is_compact}
  >
    view cell(row, field) {
      match (field, row.criterion_id) {
        ("name", some(id)) => {
          <strong>{row.name}</strong>
          <small class="detail">
            {wording.person(sheet, @figures.criteria.get(id)?.specialist_id)}
          </small>
        }
        ("name", none) => <strong>{row.name}</strong>
        ("weight", _) => "{row.weight}"
        (option_id, some(criterion_id)) => {
          <ScoreButton
            sheet={sheet}
            cell={Cell { option_id, criterion_id }}
            on.open={on.open(value)}
          />
        }
        (option_id, none) => {
          total = @totals.get(option_id) else return
          <span class="grid-total">
            <strong>{wording.range(total.worst, total.best)}</strong>
            if standings.is_ruled_out(@totals, option_id) {
              " " <span class="badge">"Ruled out"</span>
            }
          </span>
        }
      }
    }
  </data_table.Table>
}

view ScoreButton(sheet: Sheet, cell: Cell, on.open: Cell) {
  live estimate = sheet.figures.estimate(cell)
  live is_blank = not sheet.figures.scores.has(cell)
  live is_mine = sheet.my_criteria.has(cell.criterion_id)
  live text = if @is_blank { "Not scored" } else { wording.range(@estimate.low, @estimate.high) }

  <button
    class="plain score"
    class.mine={@is_mine}
    class.blank={@is_blank}
    aria-label="{wording.cell(sheet.figures, cell)}: {@text}"
    on.click={on.open(cell)}
  >
    <span class="figure">
      {@text} if @is_mine { <Icon name={icons.pencil}/> }
    </span>
    <RangeBar low={@estimate.low} high={@estimate.high} top={top_mark}/>
  </button>
}

// The remaining unknowns, in the order that they're worth investigating.
import fields
import extra/data_table { Query }
import ../../share/figures { Cell, Figures }
import ../../share/standings { Totals }
import ../../share/unknowns { TippingPoint, Unknown }
import ../../src/worksheets { Sheet }
import ./investigation_status { Status }
import ./proposal_dialog { ProposalDialog }
import ./range_bar { RangeBar }
import ./wording

data Row { rank: Int, unknown: Unknown, option: Text, specialist: Text, width: Int }

Row is fields.Fields

fn rows_of(sheet: Sheet, ranked: [Unknown]) -> List<Row> {
  var rows = List<Row>()
  for i, unknown in ranked {
    specialist_id = sheet.figures.criteria.get(unknown.cell.criterion_id)?.specialist_id
    rows.push(Row {
      rank: i + 1,
      unknown,
      option: sheet.figures.option_name(unknown.cell.option_id),
      specialist: wording.bare_name(sheet, specialist_id),
      width: unknown.weighted_width(),
    })
  }

  rows
}

fn columns() -> List<data_table.Column> {
  [
    data_table.column("title", "Unknown", cell_class: "wrap", has_data: false),
    data_table.column("width", "Weighted width", sortable: false),
    data_table.column(
      "tipping",
      "What would change our minds",
      cell_class: "wrap",
      has_data: false,
    ),
    data_table.column("investigation", "Investigation", cell_class: "wrap", has_data: false),
    data_table.column("specialist", "Specialist", sortable: false, filter: true),
    data_table.column("option", "Option", sortable: false, filter: true, hidden: true),
  ]
}

pub view UnknownsTable(sheet: Sheet, ranked: List<Unknown>, on.open: Cell) {
  var query = Query { page_size: 10 }
  var proposing: Cell? = none
  live totals = standings.totals(sheet.figures)
  live widest = ranked.first()?.weighted_width() else 0
  live table = data_table.table(
    rows_of(sheet, ranked),
    row => "{row.unknown.cell.option_id} {row.unknown.cell.criterion_id}",
    columns(),
    @query,
    on.query: @query = value,
  )

  <div class="row">
    <data_table.Filter table={@table} field="option"/>
    <data_table.Filter table={@table} field="specialist"/>
  </div>
  <data_table.Table table={@table} label="Unknowns" class="unknowns">
    view cell(row, field) {
      unknown = row.unknown
      match field {
        "title" => <Title figures={sheet.figures} row={row} on.open={on.open(unknown.cell)}/>
        "width" => {
          <div class="width">
            <span>
              <span class="muted">"{unknown.weight} × ({unknown.high} − {unknown.low}) = "</span>
              <strong>{row.width}</strong>
            </span>
            <RangeBar low={0} high={row.width} top={@widest}/>
          </div>
        }
        "tipping" => <Consequences figures={sheet.figures} totals={@totals} unknown={unknown}/>
        "investigation" => <Planned
          sheet={sheet}
          cell={unknown.cell}
          on.propose={@proposing = unknown.cell}
        />
        else => "{@table.cell_text(row, field)}"
      }
    }
  </data_table.Table>
  if ranked.size > 10 { <data_table.Footer table={@table}/> }
  if @proposing is some(cell) {
    <ProposalDialog sheet={sheet} start={cell} on.close={@proposing = none}/>
  }
}

view Planned(sheet: Sheet, cell: Cell, on.propose) {
  <div class="planned">
    if sheet.plan.covering(cell) is some(it) {
      <div class="prose">{it.work}</div>
      <Status due={it.due} is_frozen={sheet.decision is not none}/>
    } else if sheet.my_criteria.has(cell.criterion_id) {
      <button
        class="small"
        aria-label="Propose for {wording.cell(sheet.figures, cell)}"
        on.click={on.propose()}
      >
        "Propose"
      </button>
    } else {
      <span class="muted">"None"</span>
    }
  </div>
}

view Title(figures: Figures, row: Row, on.open) {
  live cell = row.unknown.cell
  live next_step = figures.estimate(@cell).next_step

  <div class="unknown">
    <span class="rank">{row.rank}</span>
    <div>
      <button class="link" on.click={on.open()}>{wording.cell(figures, @cell)}</button>
      if not figures.scores.has(@cell) {
        <small class="detail">"Not scored yet"</small>
      } else if not @next_step.is_blank() {
        <small class="detail">{@next_step}</small>
      }
    </div>
  </div>
}

view Consequences(figures: Figures, totals: Totals, unknown: Unknown) {
  live points = unknown.tipping_points(totals)

  <ul class="tipping">
    for point in @points { <li>{describe(figures, unknown, point)}</li> }
    if @points.is_empty() {
      <li class="muted">"It can't rule anything out by itself."</li>
    }
  </ul>
  <small class="detail extremes">
    "Totals {total_at(unknown, unknown.low, totals)}, and {total_at(unknown, unknown.high, totals)}."
  </small>
}

// Gives "32–35 if it's 4", which is what its option could then total.
fn total_at(unknown: Unknown, mark: Int, totals: Totals) -> Text {
  total = unknown.settled_at(mark, totals).get(unknown.cell.option_id) else return ""
  "{wording.range(total.worst, total.best)} if it's {mark}"
}

// Gives "A score of 5 or less rules out LoRa."
fn describe(figures: Figures, unknown: Unknown, point: TippingPoint) -> Text {
  (end, onward) = if point.loser_id == unknown.cell.option_id {
    (unknown.low, " or less")
  } else {
    (unknown.high, " or more")
  }

  result = if point.mark == end { "{point.mark}" } else { "{point.mark}{onward}" }
  "A score of {result} rules out {wording.option(figures, point.loser_id)}."
}

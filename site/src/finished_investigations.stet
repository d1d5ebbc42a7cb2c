// The investigations that are finished, with what each found. The newest comes first.
import fields
import locale
import extra/data_table
import ../../share/plan { Finished }
import ../../share/typed { isolated }
import ../../src/worksheets { Sheet }
import ./wording

data Row { finished: Finished }

Row is fields.Fields

fn columns() -> List<data_table.Column> {
  [
    data_table.column("title", "Investigation", cell_class: "wrap", has_data: false),
    data_table.column("finished.outline.days", "Days"),
    data_table.column("finding", "Finding", cell_class: "wrap", has_data: false),
    data_table.column("ranges", "Ranges", cell_class: "wrap", has_data: false),
  ]
}

pub view FinishedInvestigations(sheet: Sheet) {
  live table = data_table.table(
    sheet.plan.finished.reversed().map(finished => Row { finished }),
    row => row.finished.id,
    columns(),
  )

  if sheet.plan.finished.is_empty() { return }
  <section class="stack">
    <h2>"Finished investigations"</h2>
    <data_table.Table table={@table} label="Finished investigations" class="finished">
      view cell(row, field) {
        it = row.finished
        match field {
          "title" => {
            <strong class="prose">{it.outline.work}</strong>
            <small class="detail">
              "{isolated(it.outline.criterion)} · {wording.person(sheet, it.finisher_id)}, {locale.moment_date(it.made)}"
            </small>
          }
          "finding" => <span class="prose">{it.finding}</span>
          "ranges" => {
            for i, line in wording.results(it) key i { <div>{line}</div> }
          }
          else => "{@table.cell_text(row, field)}"
        }
      }
    </data_table.Table>
    if @table.page_count > 1 { <data_table.Footer table={@table}/> }
  </section>
}

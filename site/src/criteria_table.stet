// A worksheet's criteria, with their weights and specialists.
import fields
import icons { Icon }
import extra/data_table
import ../../share/figures { Criterion }
import ../../share/typed { isolated }
import ../../src/account
import ../../src/worksheets { Sheet }
import ./criterion_forms { AddDialog, EditDialog }
import ./row_buttons { RowButtons }
import ./wording

data Row { id: Text, criterion: Criterion, share: Int, specialist: Text }

Row is fields.Fields

fn rows_of(sheet: Sheet) -> List<Row> {
  all_weights = sheet.figures.criteria.values().sum(criterion => criterion.weight)
  sheet.figures.criteria.map((id, criterion) => Row {
    id,
    criterion,
    share: (200 * criterion.weight + all_weights) / (2 * all_weights),  // to the nearest percent
    specialist: wording.bare_name(sheet, criterion.specialist_id),
  })
}

fn columns(may_lead: Bool) -> List<data_table.Column> {
  var shown: List<data_table.Column> = [
    data_table.column("criterion.name", "Criterion", cell_class: "wrap"),
    data_table.column("criterion.weight", "Weight"),
    data_table.column("share", "Share"),
    data_table.column("specialist", "Scored by"),
  ]
  if may_lead { shown.push(data_table.actions_column("Change", width: 96)) }
  shown
}

pub view CriteriaTable(sheet: Sheet) {
  live team = Server.account.team()
  live table = data_table.table(rows_of(sheet), row => row.id, columns(sheet.may_lead))
  var is_adding = false
  var editing_id: Text? = none

  <section class="stack">
    <header class="row">
      <hgroup>
        <h2>"Criteria"</h2>
        <p>"Each is scored from 0 to 10, where higher is better, and multiplied by its weight."</p>
      </hgroup>
      if sheet.may_lead {
        <button class="end" on.click={@is_adding = true}>
          <Icon name={icons.plus}/>"Add a criterion"
        </button>
      }
    </header>
    <data_table.Table
      table={@table}
      label="Criteria"
      empty="There are no criteria yet."
      class="criteria"
    >
      view cell(row, field) {
        match field {
          "criterion.name" => {
            <strong>{row.criterion.name}</strong>
            <small class="detail">{row.criterion.guide}</small>
          }
          "share" => "{row.share}%"
          "specialist" => {
            {isolated(row.specialist)}
            if row.criterion.specialist_id is some(id) and @team?.has(id) == false {
              " " <span class="badge warning">"Has left"</span>
            }
          }
          "actions" => <RowButtons
            sheet={sheet}
            target={:criterion(row.id)}
            on.edit={@editing_id = row.id}
          />
          else => "{@table.cell_text(row, field)}"
        }
      }
    </data_table.Table>
  </section>

  team_ids = @team else return

  if @is_adding {
    <AddDialog sheet={sheet} team={team_ids} on.close={@is_adding = false}/>
  }
  if @editing_id is some(id) and sheet.figures.criteria.get(id) is some(criterion) {
    <EditDialog
      sheet={sheet}
      team={team_ids}
      id={id}
      criterion={criterion}
      on.close={@editing_id = none}
    />
  }
}

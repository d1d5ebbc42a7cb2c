// The investigations that are proposed or approved, with what each is worth.
import calls
import fields
import icons { Icon }
import extra/data_table
import widgets/dialog
import ../../share/plan { Investigation }
import ../../share/typed { quoted }
import ../../share/worth { Stakes }
import ../../src/investigations
import ../../src/worksheets { Sheet }
import ./approving { ApprovalDialog }
import ./edit_dialog { EditDialog }
import ./finish_dialog { FinishDialog }
import ./investigation_status { Status }
import ./proposal_dialog { ProposalDialog }
import ./wording

data Row { investigation: Investigation, worth: Int }

Row is fields.Fields

fn columns(may_act: Bool) -> List<data_table.Column> {
  var shown: List<data_table.Column> = [
    data_table.column("investigation.work", "Investigation", sortable: false, cell_class: "wrap"),
    data_table.column("investigation.days", "Days"),
    data_table.column("worth", "Worth"),
    data_table.column("losers", "Could rule out", cell_class: "wrap", has_data: false),
    data_table.column("status", "Status", has_data: false),
  ]
  if may_act { shown.push(data_table.actions_column("Change", width: 216)) }
  shown
}

pub view OpenInvestigations(sheet: Sheet) {
  live stakes = Stakes(sheet.figures)
  live table = data_table.table(
    sheet.plan.open.map(it => Row { investigation: it, worth: @stakes.worth(it) }),
    row => row.investigation.id,
    columns(sheet.may_lead or not sheet.my_criteria.is_empty()),
  )
  live title = if sheet.decision is none { "Open investigations" } else { "Left unfinished" }
  var is_proposing = false
  var approving_id: Text? = none
  var finishing_id: Text? = none
  var being_edited: Investigation? = none

  <section class="stack">
    <header class="row">
      <hgroup>
        <h2>{@title}</h2>
        <p>"Each is worth the weighted widths of those of its scores that are in the ranking."</p>
      </hgroup>
      if not sheet.my_criteria.is_empty() {
        <button class="end" on.click={@is_proposing = true}>
          <Icon name={icons.plus}/>"Propose an investigation"
        </button>
      }
    </header>
    <data_table.Table table={@table} label={@title} empty="There are none." class="investigations">
      view cell(row, field) {
        it = row.investigation
        match field {
          "investigation.work" => <Title sheet={sheet} investigation={it}/>
          "losers" => "{wording.options(sheet.figures, @stakes.could_rule_out([copy it]))}"
          "status" => <Status due={it.due} is_frozen={sheet.decision is not none}/>
          "actions" => <Buttons
            sheet={sheet}
            investigation={it}
            on.approve={@approving_id = it.id}
            on.finish={@finishing_id = it.id}
            on.correct={@being_edited = it}
          />
          else => "{@table.cell_text(row, field)}"
        }
      }
    </data_table.Table>
    if @table.page_count > 1 { <data_table.Footer table={@table}/> }
  </section>
  if @is_proposing {
    <ProposalDialog sheet={sheet} on.close={@is_proposing = false}/>
  }
  if sheet.plan.open.first_where(it => it.id == @approving_id) is some(proposal) {
    <ApprovalDialog sheet={sheet} proposal={proposal} on.close={@approving_id = none}/>
  }
  if sheet.plan.open.first_where(it => it.id == @finishing_id) is some(approved) {
    <FinishDialog sheet={sheet} investigation={approved} on.close={@finishing_id = none}/>
  }
  if @being_edited is some(opened) {
    <EditDialog sheet={sheet} opened={opened} on.close={@being_edited = none}/>
  }
}

view Title(sheet: Sheet, investigation: Investigation) {
  live specialist_id = sheet.figures.criteria.get(investigation.criterion_id)?.specialist_id

  <strong class="prose">{investigation.work}</strong>
  <small class="detail">
    "{wording.covered(investigation.outline(sheet.figures))} · {wording.person(sheet, @specialist_id)}"
  </small>
}

view Buttons(sheet: Sheet, investigation: Investigation, on.approve, on.finish, on.correct) {
  live decision = calls.deciding_on(investigation)
  live is_mine = sheet.my_criteria.has(investigation.criterion_id)

  <span class="row-buttons">
    if sheet.may_lead and not investigation.is_approved() {
      <button class="small" aria-label="Approve {investigation.work}" on.click={on.approve()}>
        "Approve"
      </button>
    }
    if @is_mine and investigation.is_approved() {
      <button class="small" aria-label="Finish {investigation.work}" on.click={on.finish()}>
        "Finish"
      </button>
    }
    if @is_mine {
      <button class="ghost small" aria-label="Edit {investigation.work}" on.click={on.correct()}>
        "Edit"
      </button>
    }
    if sheet.may_lead {
      <button
        class="ghost small"
        aria-label="Cancel {investigation.work}"
        on.click={
          if await confirm("Cancel", investigation) {
            await Server.investigations.cancel(sheet.id, @decision.seen)
          }
        }
      >
        "Cancel"
      </button>
    } else if @is_mine and not investigation.is_approved() {
      <button
        class="ghost small"
        aria-label="Withdraw {investigation.work}"
        on.click={
          if await confirm("Withdraw", investigation) {
            await Server.investigations.withdraw(sheet.id, investigation.id)
          }
        }
      >
        "Withdraw"
      </button>
    }
  </span>
}

fn confirm(verb: Str, investigation: Investigation) -> Bool {
  await dialog.confirm(
    "{verb} this investigation?",
    detail: "{quoted(investigation.work)} will remain only in the history, and use no days.",
    accept: "{verb} it",
    decline: "Keep it",
    is_destructive: true,
  )
}

// A worksheet's budget of days, which the chief engineer sets.
import editing { Draft }
import icons { Icon }
import ../../src/budget
import ../../src/worksheets { Sheet }
import ./layout { Field, FormButtons, FormDialog }
import ./wording

pub view BudgetSection(sheet: Sheet) {
  var is_editing = false

  <section class="stack">
    <header class="row">
      <hgroup>
        <h2>"Budget"</h2><p>"Approved and finished investigations use their days."</p>
      </hgroup>
      if sheet.may_lead {
        <button class="end" on.click={@is_editing = true}>
          <Icon name={icons.pencil}/>"Set the budget"
        </button>
      }
    </header>
    <dl class="stats budget">
      <div><dt>"Budget"</dt><dd>{wording.days(sheet.plan.budget)}</dd></div>
      <div><dt>"Used"</dt><dd>{wording.days(sheet.plan.days_used())}</dd></div>
      <div><dt>"Left"</dt><dd>{wording.days(sheet.plan.days_left())}</dd></div>
    </dl>
  </section>
  if @is_editing {
    <BudgetDialog sheet={sheet} on.close={@is_editing = false}/>
  }
}

view BudgetDialog(sheet: Sheet, on.close) {
  var draft = Draft.of(sheet.plan.budget)

  <FormDialog title="Set the budget" on.close={on.close()}>
    <form
      edits={edit @draft}
      key={sheet.id}
      on.submit={
        await Server.budget.set(sheet.id, form)
        on.close()
      }
    >
      <Field
        label="Days"
        hint="From 0 to 1,000."
        type="number"
        value={edit @draft}
        required
        autofocus
      />
      <FormButtons submit="Save" on.cancel={on.close()}/>
    </form>
  </FormDialog>
}

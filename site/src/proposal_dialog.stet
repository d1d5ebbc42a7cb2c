// Where a specialist proposes an investigation of some of her scores.
import ../../share/figures { Cell }
import ../../share/typed { isolated }
import ../../src/investigations
import ../../src/worksheets { Sheet }
import ./layout { Field, FormButtons, FormDialog, TextArea }
import ./wording

// With `start`, it begins with that score ticked, and its next step filled in.
pub view ProposalDialog(sheet: Sheet, start: Cell? = none, on.close) {
  var criterion_id = start?.criterion_id else sheet.my_criteria.first() else ""
  live next_step = start.map(cell => sheet.figures.estimate(cell).next_step) else ""

  <FormDialog title="Propose an investigation" on.close={on.close()}>
    // allow(unchecked-edit): it adds a proposal, and the next step is only a suggestion for it.
    <form
      on.submit={
        _ = await Server.investigations.propose(sheet.id, form)
        on.close()
      }
    >
      <TextArea label="What you'll do" name="work" value={@next_step} required autofocus/>
      <div class="field-pair">
        <div>
          <label>
            "Criterion"
            <select name="criterion_id" value={edit @criterion_id}>
              for id in sheet.my_criteria {
                <option value={id}>{sheet.figures.criteria.get(id)?.name else ""}</option>
              }
            </select>
          </label>
        </div>
        <Field label="Days" hint="From 1 to 250." name="days" type="number" required/>
      </div>
      <fieldset name="option_ids">
        <legend>"The options that it covers"</legend>
        for option_id, option in sheet.figures.options key option_id {
          cell = Cell { option_id, criterion_id: @criterion_id }
          estimate = sheet.figures.estimate(cell)
          if sheet.plan.covering(cell) is none {
            <label>
              <input
                type="checkbox"
                name="option_ids"
                value={option_id}
                checked={option_id == start?.option_id}
              />
              "{isolated(option.name)}, now {wording.range(estimate.low, estimate.high)}"
            </label>
          } else {
            <small class="detail">
              "{isolated(option.name)} is already in an open investigation."
            </small>
          }
        }
      </fieldset>
      <FormButtons submit="Propose" on.cancel={on.close()}/>
    </form>
  </FormDialog>
}

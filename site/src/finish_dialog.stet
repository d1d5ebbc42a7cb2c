// Where a specialist gives an investigation's finding, and a range for each score that it covers.
import calls { Seen }
import editing { Draft }
import ../../share/figures { Cell }
import ../../share/plan { Investigation }
import ../../share/typed { isolated }
import ../../src/finishing
import ../../src/worksheets { Sheet }
import ./layout { Field, FormButtons, FormDialog, TextArea }
import ./wording

pub view FinishDialog(sheet: Sheet, investigation: Investigation, on.close) {
  var draft = Draft.of(investigation.ranges(sheet.figures))

  // `deciding_on` would stop her a second time after a removal, which the draft already reports.
  // allow(unchecked-edit): the form shows the latest notes, and says that they'll be replaced.
  live seen = Seen.of(investigation.notes(sheet.figures))

  // An option that's removed meanwhile leaves the form, even if she has typed its figures.
  task drop_removed {
    restart on investigation.option_ids

    @draft.retain(range => investigation.option_ids.has(range.option_id.text()))
  }

  <FormDialog title="Finish an investigation" on.close={on.close()}>
    <p class="prose">{wording.investigation(investigation.outline(sheet.figures))}</p>
    <form
      edits={edit @draft}
      key={investigation.id}
      on.submit={
        await Server.finishing.finish(sheet.id, investigation.id, @seen, form)
        on.close()
      }
    >
      <TextArea label="Finding" name="finding" required autofocus/>
      <p class="muted">
        "The finding becomes the evidence of every score below, and their next steps are cleared."
      </p>
      for i, range in @draft {
        cell = Cell { option_id: range.option_id.text(), criterion_id: investigation.criterion_id }
        (name, was) = (wording.option(sheet.figures, cell.option_id), sheet.figures.estimate(cell))
        <div class="field-pair">
          <Field label="Low for {name}" type="number" value={edit @draft[i].low} required/>
          <Field label="High for {name}" type="number" value={edit @draft[i].high} required/>
        </div>
        if not was.evidence.is_blank() or not was.next_step.is_blank() {
          <small class="detail prose replaced">
            if not was.evidence.is_blank() {
              <div>"Evidence until now: {isolated(was.evidence)}"</div>
            }
            if not was.next_step.is_blank() {
              <div>"Next step until now: {isolated(was.next_step)}"</div>
            }
          </small>
        }
      }
      <FormButtons submit="Save and finish" on.cancel={on.close()}/>
    </form>
  </FormDialog>
}

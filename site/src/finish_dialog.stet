// Where a specialist gives an investigation's finding, and a range for each score that it covers.
import editing { Draft }
import ../../share/plan { Investigation }
import ../../src/finishing
import ../../src/worksheets { Sheet }
import ./layout { Field, FormButtons, FormDialog, TextArea }
import ./wording

pub view FinishDialog(sheet: Sheet, investigation: Investigation, on.close) {
  var draft = Draft.of(investigation.ranges(sheet.figures))

  // An option that's removed meanwhile leaves the form, even if she has typed its figures.
  task drop_removed {
    restart on investigation.option_ids

    @draft.retain(range => investigation.option_ids.has(range.option_id.text()))
  }

  <FormDialog title="Finish an investigation" on.close={on.close()}>
    <p class="prose">{wording.investigation(investigation.outline(sheet.figures))}</p>
    <form
      edits={edit @draft}
      key={investigation.id}
      on.submit={
        await Server.finishing.finish(sheet.id, investigation.id, form)
        on.close()
      }
    >
      <TextArea label="Finding" name="finding" required autofocus/>
      <p class="muted">
        "The finding becomes the evidence of every score below, and their next steps are cleared."
      </p>
      for i, range in @draft {
        name = sheet.figures.option_name(range.option_id.text())
        <div class="field-pair">
          <Field label="Low for {name}" type="number" value={edit @draft[i].low} required/>
          <Field label="High for {name}" type="number" value={edit @draft[i].high} required/>
        </div>
      }
      <FormButtons submit="Save and finish" on.cancel={on.close()}/>
    </form>
  </FormDialog>
}

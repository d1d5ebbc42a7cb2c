// The dialogs that add a criterion and edit one.
import editing { Draft }
import ../../share/figures { Criterion }
import ../../src/criteria
import ../../src/worksheets { Sheet }
import ./layout { Field, FormButtons, FormDialog, TextArea }
import ./wording

pub view AddDialog(sheet: Sheet, team: List<Text>, on.close) {
  var draft = Draft<Criterion>.blank()

  <FormDialog title="Add a criterion" on.close={on.close()}>
    <form
      edits={edit @draft}
      key={sheet.id}
      on.submit={
        _ = await Server.criteria.add(sheet.id, form)
        on.close()
      }
    >
      <Fields draft={edit @draft} sheet={sheet} team={team}/>
      <FormButtons submit="Add" on.cancel={on.close()}/>
    </form>
  </FormDialog>
}

pub view EditDialog(sheet: Sheet, team: List<Text>, id: Text, criterion: Criterion, on.close) {
  var draft = Draft.of(criterion)

  <FormDialog title="Edit a criterion" on.close={on.close()}>
    <form
      edits={edit @draft}
      key={id}
      on.submit={
        await Server.criteria.update(sheet.id, id, form)
        on.close()
      }
    >
      <Fields draft={edit @draft} sheet={sheet} team={team} current_id={criterion.specialist_id}/>
      <FormButtons submit="Save" on.cancel={on.close()}/>
    </form>
  </FormDialog>
}

// The current specialist is offered even if she has left, so that the rest can still be edited.
view Fields(
  edit draft: Draft<Criterion>,
  sheet: Sheet,
  team: List<Text>,
  current_id: Text? = none,
) {
  live choices = if current_id is some(id) and not team.has(id) { team + [copy id] } else { team }

  <Field label="Name" value={edit @draft.name} required autofocus/>
  <TextArea
    label="What 0 and 10 mean"
    value={edit @draft.guide}
    placeholder="0: a failed update bricks the device. 10: it always rolls back."
  />
  <div class="field-pair">
    <Field label="Weight" hint="From 1 to 100." type="number" value={edit @draft.weight} required/>
    <div>
      <label>
        "Scored by"
        <select value={edit @draft.specialist_id}>
          <option value="">"Nobody yet"</option>
          for id in @choices { <option value={id}>{wording.person(sheet, id)}</option> }
        </select>
      </label>
    </div>
  </div>
}

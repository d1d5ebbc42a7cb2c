// Where a specialist corrects an open investigation's wording and days.
import editing { Draft }
import ../../share/plan { Investigation }
import ../../src/investigations
import ../../src/worksheets { Sheet }
import ./layout { Field, FormButtons, FormDialog, TextArea }
import ./wording

// `opened` is the investigation as it was when she pressed Edit. If it's closed meanwhile, the form
// stays with what she has typed, and her save is refused with the reason.
pub view EditDialog(sheet: Sheet, opened: Investigation, on.close) {
  live latest = sheet.plan.open.first_where(it => it.id == opened.id) else opened

  // A form that followed `latest` would take in a change unnoticed, if she hadn't begun to type.
  // This one catches up once a save has been refused.
  var is_following = false
  var draft = Draft.of(if @is_following { @latest.terms() } else { opened.terms() })

  <FormDialog title="Edit an investigation" on.close={on.close()}>
    <p class="prose">{wording.covered(@latest.outline(sheet.figures))}</p>
    if @latest.is_approved() {
      <p class="muted">
        "It's approved, and the budget has {wording.days(sheet.plan.days_left())} left."
      </p>
    }
    <form
      edits={edit @draft}
      key={opened.id}
      on.submit={
        await Server.investigations.update(sheet.id, opened.id, form) catch e {
          @is_following = true
          fail e
        }

        on.close()
      }
    >
      <TextArea label="What you'll do" value={edit @draft.work} required autofocus/>
      <Field label="Days" hint="From 1 to 250." type="number" value={edit @draft.days} required/>
      <FormButtons submit="Save" on.cancel={on.close()}/>
    </form>
  </FormDialog>
}

// The suggestion, and the forms that approve it or one proposal.
import calls
import ../../share/plan { Investigation }
import ../../share/suggestion { suggest }
import ../../share/worth { Stakes }
import ../../src/budget
import ../../src/worksheets { Sheet }
import ./layout { Field, FormButtons, FormDialog }
import ./wording

// If the suggested set changes or is edited while this is open, her next press is stopped.
pub view SuggestionSection(sheet: Sheet) {
  live stakes = Stakes(sheet.figures)
  live suggested = suggest(sheet.plan, @stakes)
  live decision = calls.deciding_on(@suggested.terms())
  live losers = @stakes.could_rule_out(@suggested.proposals + sheet.plan.approved())

  <section class="stack suggestion">
    <hgroup>
      <h2>"Suggestion"</h2>
      <p>"The set of proposals that's worth most, of those that fit the days left."</p>
    </hgroup>
    if @suggested.proposals.is_empty() {
      <p class="muted">
        "Nothing is suggested for the {wording.days(sheet.plan.days_left())} left."
      </p>
    } else {
      <div class="card stack">
        <h3>"{wording.days(@suggested.days)}, worth {@suggested.worth.with_commas()}"</h3>
        <ul>
          for it in @suggested.proposals {
            <li>{wording.investigation(it.outline(sheet.figures))}</li>
          }
        </ul>
        <p class="losers">
          "With what's already approved, this could rule out: {wording.options(sheet.figures, @losers)}."
        </p>
        if sheet.may_lead {
          <form
            on.submit={
              await Server.budget.approve_suggestion(sheet.id, @decision.seen, form)
              form.reset()
            }
          >
            <DueField label="Due date for all"/>
            <footer><button class="primary">"Approve the suggestion"</button></footer>
          </form>
        }
      </div>
    }
  </section>
}

pub view ApprovalDialog(sheet: Sheet, proposal: Investigation, on.close) {
  live decision = calls.deciding_on(proposal)

  <FormDialog title="Approve an investigation" on.close={on.close()}>
    <p class="prose">{wording.investigation(proposal.outline(sheet.figures))}</p>
    <p class="muted">"The budget has {wording.days(sheet.plan.days_left())} left."</p>
    <form
      on.submit={
        await Server.budget.approve(sheet.id, @decision.seen, form)
        on.close()
      }
    >
      <DueField label="Due date"/>
      <FormButtons submit="Approve" on.cancel={on.close()}/>
    </form>
  </FormDialog>
}

view DueField(label: Str) {
  <Field label={label} hint="Today or later, in UTC." name="due" type="date" required/>
}

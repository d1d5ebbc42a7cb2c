// The first screen, which lists the team's worksheets.
import icons { Icon }
import router
import ../../share/typed { isolated }
import ../../src/account
import ../../src/example
import ../../src/overview { Summary }
import ../../src/worksheets
import ./investigation_status { Status }
import ./layout { Field, FormButtons, FormDialog, Shell, TextArea }
import ./wording
import ./worksheet_card { WorksheetCard }

view Home() at "/" in Shell {
  live me = await Server.account.me()
  live summaries = await Server.overview.list()
  var is_starting = false

  <title>"Worksheets"</title>
  <header>
    <hgroup>
      <h1>"Worksheets"</h1>
      <p>"One for each design choice that the team is weighing."</p>
    </hgroup>
    if @me.is_chief {
      <button class="primary" on.click={@is_starting = true}>
        <Icon name={icons.plus}/>"New worksheet"
      </button>
    }
  </header>
  if @summaries.is_empty() { <NoWorksheets is_chief={@me.is_chief}/> }
  <MyInvestigations summaries={@summaries}/>
  <Cards title="Open" summaries={@summaries.filter(it => it.decided is none)}/>
  <Cards title="Decided" summaries={@summaries.filter(it => it.decided is not none)}/>
  if @is_starting {
    <StartDialog earlier={@summaries} on.close={@is_starting = false}/>
  }
}

view MyInvestigations(summaries: List<Summary>) {
  live mine = summaries.flat_map(it => it.my_investigations).sorted_by(it => it.due)

  if @mine.is_empty() { return }
  <section class="stack">
    <h2>"Your investigations"</h2>
    <ul class="list assignments">
      for it in @mine key "{it.sheet_id} {it.id}" {
        <li>
          <div>
            <a href="/worksheets/{it.sheet_id}?tab=investigations">{it.outline.work}</a>
            <small>
              "{wording.covered(it.outline)} · {wording.days(it.outline.days)} · {isolated(it.question)}"
            </small>
          </div>
          <span class="deadline"><Status due={it.due}/></span>
        </li>
      }
    </ul>
  </section>
}

view Cards(title: Str, summaries: List<Summary>) {
  if summaries.is_empty() { return }
  <section class="stack" aria-label={title}>
    <h2>{title}</h2>
    <ul class="cards">
      for summary in summaries { <WorksheetCard summary={summary}/> }
    </ul>
  </section>
}

view NoWorksheets(is_chief: Bool) {
  <div class="empty">
    <Icon name={icons.clipboard_list}/>
    <h3>"There are no worksheets yet."</h3>
    if is_chief {
      <button
        on.click={
          id = await Server.example.load()
          router.push("/worksheets/{id}")
        }
      >
        "Load an example"
      </button>
    }
  </div>
}

view StartDialog(earlier: List<Summary>, on.close) {
  <FormDialog title="New worksheet" on.close={on.close()}>
    <form
      on.submit={
        id = await Server.worksheets.start(form)
        router.push("/worksheets/{id}?tab=setup")
      }
    >
      <Field
        label="Question"
        name="question"
        placeholder="How should we deliver updates?"
        required
        autofocus
      />
      <TextArea label="Background" name="background"/>
      if not earlier.is_empty() {
        <label>
          "Copy options and criteria from"
          <select name="source_id">
            <option value="">"Nowhere"</option>
            for summary in earlier { <option value={summary.id}>{summary.question}</option> }
          </select>
        </label>
      }
      <FormButtons submit="Start" on.cancel={on.close()}/>
    </form>
  </FormDialog>
}

// Where the chief engineer makes her final choice. It shows all that she'll freeze.
import calls
import icons { Icon }
import router
import ../../share/figures { Cell }
import ../../share/standings
import ../../share/unknowns
import ../../share/verdict { verdict }
import ../../src/choice
import ../../src/history { Entry }
import ../../src/worksheets { Sheet }
import ./basis { basis_of }
import ./budget_section { BudgetSection }
import ./finished_investigations { FinishedInvestigations }
import ./history_tab { EventRow }
import ./layout { Shell, TextArea }
import ./open_investigations { OpenInvestigations }
import ./score_dialog { ScoreDialog }
import ./score_grid { ScoreGrid }
import ./totals_chart { TotalsChart }
import ./wording

view ChoiceScreen(id: Text) at "/worksheets/{id}/choose" in Shell {
  live sheet = await Server.worksheets.one(id)
  live recent = await Server.history.page(id, "")
  var last_read_id = @recent.entries.first()?.id else ""
  live news = @recent.entries.filter(entry => entry.id > @last_read_id)

  <title>"Make the final choice"</title>
  <header>
    <hgroup>
      <h1>"Make the final choice"</h1>
      <p><a href="/worksheets/{id}">{@sheet.topic.question}</a></p>
      <p class="prose">{@sheet.topic.background}</p>
    </hgroup>
  </header>
  if @sheet.decision is some(decision) {
    <p class="empty">
      "This has been decided. The choice was {wording.option(@sheet.figures, decision.option_id)}."
    </p>
  } else if not @sheet.may_lead {
    <p class="empty">"Only the chief engineer can make the final choice."</p>
  } else if not @sheet.figures.is_comparable() {
    <p class="empty">"A choice needs at least two options and a criterion."</p>
  } else {
    <Review sheet={Sheet { ..@sheet, my_criteria: [], may_lead: false }}/>
    <ChoiceForm sheet={@sheet} news={@news}/>
  }
}

view Review(sheet: Sheet) {
  var open_cell: Cell? = none

  <section class="stack">
    <h2>{verdict(sheet.figures, standings.totals(sheet.figures))}</h2>
    <TotalsChart figures={sheet.figures}/>
    <ScoreGrid sheet={sheet} on.open={@open_cell = value}/>
  </section>
  <BudgetSection sheet={sheet}/>
  <OpenInvestigations sheet={sheet}/>
  <FinishedInvestigations sheet={sheet}/>
  if @open_cell is some(cell) {
    <ScoreDialog sheet={sheet} cell={cell} on.move={@open_cell = value}/>
  }
}

// If the figures or the plan change while this is open, her next press is stopped, and `news` says
// why.
view ChoiceForm(sheet: Sheet, news: List<Entry>) {
  live decision = calls.deciding_on(basis_of(sheet))
  live totals = standings.totals(sheet.figures)
  live unknown_count = unknowns.ranked(sheet.figures).size

  <form
    class="card choice-form"
    on.submit={
      await Server.choice.make(sheet.id, @decision.seen, form)
      router.push("/worksheets/{sheet.id}")
    }
  >
    <fieldset name="option_id">
      <legend>"Your choice"</legend>
      for id in standings.in_order(@totals) if not standings.is_ruled_out(@totals, id) {
        <label>
          <input type="radio" name="option_id" value={id} required/>
          {sheet.figures.option_name(id)}
        </label>
      }
    </fieldset>
    if @unknown_count > 0 {
      <p class="alert warning">
        "{@unknown_count.with_noun("unknown", "unknowns")} could still change the winner."
      </p>
    }
    <TextArea
      label="Why"
      name="reason"
      placeholder="What someone will want to know in a year"
      required
    />
    if not news.is_empty() {
      <div>
        <h3>"Changes while you've been here"</h3>
        <ul class="list history">
          for entry in news { <EventRow sheet={sheet} entry={entry}/> }
        </ul>
      </div>
    }
    <p class="muted">
      "This freezes the figures, the budget and the investigations above, exactly as they're shown. It can't be undone."
    </p>
    <footer>
      <button type="button" on.click={router.push("/worksheets/{sheet.id}")}>"Not yet"</button>
      <button class="primary"><Icon name={icons.lock}/>"Choose and freeze"</button>
    </footer>
  </form>
}

// One worksheet, with a tab for each way of looking at it.
import editing { Draft }
import icons { Icon }
import widgets/tabs
import ../../share/figures { Cell }
import ../../src/worksheets { Sheet }
import ./decision_card { DecisionCard }
import ./history_tab { HistoryTab }
import ./investigations_tab { InvestigationsTab }
import ./layout { Field, FormButtons, FormDialog, Shell, TextArea }
import ./score_dialog { ScoreDialog }
import ./scores_tab { Reminder, ScoresTab }
import ./setup_tab { SetupTab }
import ./standings_tab { StandingsTab }
import ./what_if_tab { WhatIfTab }

table Tab        | title: Str {
  standings      | "Standings"
  scores         | "Scores"
  what_if        | "What if"
  investigations | "Investigations"
  setup          | "Setup"
  history        | "History"
}

view WorksheetScreen(id: Text, edit tab: Tab = :standings) at "/worksheets/{id}" in Shell {
  live sheet = await Server.worksheets.one(id)
  var open_cell: Cell? = none

  <title>{@sheet.topic.question}</title>
  <Heading sheet={@sheet}/>
  if @sheet.decision is some(decision) { <DecisionCard sheet={@sheet} decision={decision}/> }
  <Reminder sheet={@sheet} on.open={@open_cell = value}/>
  <tabs.Tabs
    id="sheet"
    aria-label="Worksheet"
    items={Tab.all}
    selected={@tab}
    on.select={@tab = value}
  >
    view label(it) { {it.title} }
  </tabs.Tabs>
  <tabs.Panel id="sheet" class="stack tab-panel">
    match @tab {
      :standings => <StandingsTab sheet={@sheet} on.open={@open_cell = value}/>
      :scores => <ScoresTab sheet={@sheet} on.open={@open_cell = value}/>
      :what_if => <WhatIfTab figures={@sheet.figures}/>
      :investigations => <InvestigationsTab sheet={@sheet}/>
      :history => <HistoryTab sheet={@sheet}/>
      :setup => <SetupTab sheet={@sheet}/>
    }
  </tabs.Panel>
  if @open_cell is some(cell) {
    <ScoreDialog sheet={@sheet} cell={cell} on.move={@open_cell = value}/>
  }
}

view Heading(sheet: Sheet) {
  var is_editing = false

  <header>
    <hgroup>
      <h1>{sheet.topic.question}</h1>
      if not sheet.topic.background.is_blank() { <p class="prose">{sheet.topic.background}</p> }
    </hgroup>
    if sheet.may_lead {
      <button class="ghost" on.click={@is_editing = true}>
        <Icon name={icons.pencil}/>"Edit question"
      </button>
      if sheet.figures.is_comparable() {
        <a class="button" href="/worksheets/{sheet.id}/choose">
          <Icon name={icons.lock}/>"Make the final choice"
        </a>
      }
    }
  </header>
  if @is_editing {
    <TopicDialog sheet={sheet} on.close={@is_editing = false}/>
  }
}

view TopicDialog(sheet: Sheet, on.close) {
  var draft = Draft.of(sheet.topic)

  <FormDialog title="Edit the question" on.close={on.close()}>
    <form
      edits={edit @draft}
      key={sheet.id}
      on.submit={
        await Server.worksheets.set_topic(sheet.id, form)
        on.close()
      }
    >
      <Field label="Question" value={edit @draft.question} required autofocus/>
      <TextArea label="Background" value={edit @draft.background}/>
      <FormButtons submit="Save" on.cancel={on.close()}/>
    </form>
  </FormDialog>
}

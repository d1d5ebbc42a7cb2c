// One score. Its specialist gets a form, and everyone else gets her reasons.
import editing { Draft }
import widgets/range_slider { Range }
import widgets/relative_time { RelativeTime }
import ../../share/figures { Cell, Estimate, Score, top_mark }
import ../../share/typed { isolated }
import ../../src/scores
import ../../src/worksheets { Sheet }
import ./layout { Field, FormDialog, TextArea }
import ./range_bar { RangeBar }
import ./wording

// `on.move` gives the score to show next, or none to close the dialog.
pub view ScoreDialog(sheet: Sheet, cell: Cell, on.move: Cell?) {
  live criterion = sheet.figures.criteria.get(cell.criterion_id)

  shown = @criterion else return

  if not sheet.figures.options.has(cell.option_id) { return }
  <FormDialog title={wording.cell(sheet.figures, cell)} on.close={on.move(none)}>
    <p class="muted prose">
      <span class="badge">"Weight {shown.weight}"</span>" {isolated(shown.guide)}"
    </p>
    if sheet.my_criteria.has(cell.criterion_id) {
      <ScoreForm key={cell} sheet={sheet} cell={cell} on.move={on.move(value)}/>
    } else {
      if sheet.figures.scores.get(cell) is some(score) {
        <Reasons sheet={sheet} score={score}/>
      } else {
        <p>"This hasn't been scored, so it counts as 0–10."</p>
      }
      <div class="row">
        <small class="muted">
          if sheet.decision is not none {
            "The final choice has frozen this score."
          } else {
            "Specialist: {wording.person(sheet, shown.specialist_id)}"
          }
        </small>
        <button class="end" autofocus on.click={on.move(none)}>"Close"</button>
      </div>
    }
  </FormDialog>
}

view Reasons(sheet: Sheet, score: Score) {
  live estimate = score.estimate

  <div>
    <strong class="large-figure">{wording.range(@estimate.low, @estimate.high)}</strong>
    <RangeBar low={@estimate.low} high={@estimate.high} top={top_mark}/>
  </div>
  <dl class="reasons">
    if not @estimate.evidence.is_blank() {
      <dt>"Evidence"</dt><dd class="prose">{@estimate.evidence}</dd>
    }
    if not @estimate.next_step.is_blank() {
      <dt>"What would narrow it"</dt><dd class="prose">{@estimate.next_step}</dd>
    }
    <dt>"Scored by"</dt>
    <dd>
      "{wording.person(sheet, score.scorer_id)}, " <RelativeTime at={score.given} is_past={true}/>
    </dd>
  </dl>
}

view ScoreForm(sheet: Sheet, cell: Cell, on.move: Cell?) {
  var draft = Draft.of(sheet.figures.estimate(cell))
  var stops_here = false
  live next_blank = sheet.figures.blanks(sheet.my_criteria).first_where(it => it != cell)

  <form
    edits={edit @draft}
    key={cell}
    on.submit={
      await Server.scores.set(sheet.id, cell, form)
      on.move(if @stops_here { none } else { @next_blank })
    }
  >
    <div class="field-pair">
      <Field
        label="Low"
        hint="You'd be surprised by less."
        type="number"
        value={edit @draft.low}
        required
        autofocus
      />
      <Field
        label="High"
        hint="You'd be surprised by more."
        type="number"
        value={edit @draft.high}
        required
      />
    </div>
    <EstimateSlider draft={edit @draft}/>
    <TextArea label="Evidence" value={edit @draft.evidence} placeholder="What the range rests on"/>
    <TextArea
      label="What would narrow it"
      value={edit @draft.next_step}
      placeholder="A test, a quote or a prototype"
    />
    <footer>
      <button type="button" on.click={on.move(none)}>"Cancel"</button>
      // This isn't a submit button, so that Enter goes on to the next score.
      if @next_blank is not none {
        <button
          type="button"
          on.click={
            @stops_here = true
            form.submit()
          }
        >
          "Save"
        </button>
      }
      <button class="primary" on.click={@stops_here = false}>
        if @next_blank is none { "Save" } else { "Save and score the next" }
      </button>
    </footer>
  </form>
}

// This follows the Low and High fields while they make sense, and fills them in when it's moved.
view EstimateSlider(edit draft: Draft<Estimate>) {
  var range = Range { low: 0, high: top_mark }
  live typed = (@draft.low.value(), @draft.high.value())

  task follow_fields {
    restart on @typed

    if @typed is (some(low), some(high)) and low <= high { @range = Range { low, high } }
  }

  <div>
    <range_slider.Slider
      aria-label="Range"
      low_label="Low end"
      high_label="High end"
      max={top_mark}
      value={edit @range}
      on.input={
        @draft.low.set(@range.low)
        @draft.high.set(@range.high)
      }
    />
    <div class="slider-scale" aria-hidden="true">
      for mark in 0..=top_mark { <span>{mark}</span> }
    </div>
  </div>
}

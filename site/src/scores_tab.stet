// The tab where specialists give their scores.
import ../../share/figures { Cell }
import ../../src/worksheets { Sheet }
import ./score_grid { ScoreGrid }

pub view ScoresTab(sheet: Sheet, on.open: Cell) {
  if sheet.figures.options.is_empty() or sheet.figures.criteria.is_empty() {
    <p class="empty">
      "There's nothing to score until the chief engineer has added options and criteria."
    </p>
    return
  }
  <section class="stack">
    <p class="muted">
      "Each score is a range from 0 to 10, and a blank counts as all of it. "
      if sheet.my_criteria.is_empty() {
        "Open one to see its evidence."
      } else {
        "Those with a pencil are yours to change."
      }
    </p>
    <ScoreGrid sheet={sheet} on.open={on.open(value)}/>
  </section>
}

// Asks a specialist for the scores that she hasn't given yet.
pub view Reminder(sheet: Sheet, on.open: Cell) {
  live blanks = sheet.figures.blanks(sheet.my_criteria)

  first = @blanks.first() else return

  <div class="alert primary row reminder">
    <p>"{@blanks.size.with_noun("score is", "scores are")} waiting for you."</p>
    <button class="primary small end" on.click={on.open(first)}>"Score now"</button>
  </div>
}

// The tab that says who could win, and what to find out next.
import ../../share/figures { Cell }
import ../../share/standings
import ../../share/unknowns
import ../../share/verdict { verdict }
import ../../src/worksheets { Sheet }
import ./totals_chart { TotalsChart }
import ./unknowns_table { UnknownsTable }
import ./wording

pub view StandingsTab(sheet: Sheet, on.open: Cell) {
  live figures = sheet.figures
  live ranked = unknowns.ranked(@figures)
  live is_decided = sheet.decision is not none

  if not @figures.is_comparable() {
    <p class="empty">"The standings appear once there are two options and a criterion."</p>
    return
  }
  <section class="stack">
    <hgroup>
      if @is_decided {
        <h2>"The standings at the time"</h2>
      } else {
        <h2 class="verdict">{verdict(@figures, standings.totals(@figures))}</h2>
      }
      if @ranked.first() is some(widest) and not @is_decided {
        <p>
          "The widest unknown is {wording.cell(@figures, widest.cell)}, with {widest.weighted_width().with_noun("point", "points")} at stake."
        </p>
      }
    </hgroup>
    <TotalsChart figures={@figures} chosen_id={sheet.decision?.option_id}/>
  </section>
  <section class="stack">
    <hgroup>
      <h2>
        if @is_decided { "What was still unknown" } else { "What to investigate next" }
      </h2>
      <p>
        "The unknowns that could still change the winner, by how many points each could move its option."
      </p>
    </hgroup>
    if @ranked.is_empty() {
      <p class="empty">
        "Nothing. No score within the ranges that were given could change the result."
      </p>
    } else {
      <UnknownsTable sheet={sheet} ranked={@ranked} on.open={on.open(value)}/>
    }
  </section>
}

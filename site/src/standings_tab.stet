// The tab that says who could win, and what to find out next.
import ../../share/standings
import ../../src/worksheets { Sheet }
import ./totals_chart { TotalsChart }
import ./verdict { verdict }

pub view StandingsTab(sheet: Sheet) {
  live figures = sheet.figures

  if not @figures.is_comparable() {
    <p class="empty">"The standings appear once there are two options and a criterion."</p>
    return
  }
  <section class="stack">
    <hgroup>
      <h2 class="verdict">{verdict(@figures, standings.totals(@figures))}</h2>
      <p>"Each bar runs from an option's worst possible total to its best."</p>
    </hgroup>
    <TotalsChart figures={@figures}/>
  </section>
}

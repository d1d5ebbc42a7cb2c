// One worksheet on the first screen.
import locale
import ../../src/overview { Summary }
import ./range_bar { RangeBar }
import ./wording

pub view WorksheetCard(summary: Summary) {
  <li class="card stack worksheet-card">
    <hgroup>
      <h3><a href="/worksheets/{summary.id}">{summary.question}</a></h3>
      <p>{summary.headline}</p>
    </hgroup>
    <ul class="small-chart">
      for bar in summary.bars {
        <li class.out={bar.is_out} class.chosen={bar.is_chosen}>
          <span class="name">{bar.name}</span>
          <RangeBar low={bar.total.worst} high={bar.total.best} top={summary.full_points}/>
          <span class="number">{wording.range(bar.total.worst, bar.total.best)}</span>
        </li>
      }
    </ul>
    <footer class="row">
      <small class="muted">
        if summary.decided is some(decided) {
          "Decided {day(decided)}"
        } else {
          "Started {day(summary.started)}"
        }
      </small>
      if summary.my_blanks > 0 {
        <span class="badge primary end">
          "{summary.my_blanks.with_noun("score", "scores")} waiting for you"
        </span>
      }
    </footer>
  </li>
}

fn day(moment: Moment) -> Text { locale.local_date(moment).map(it => locale.date(it)) else "" }

// Each option's possible total, as a bar from its worst to its best.
import ../../share/figures { Figures }
import ../../share/standings { Total, Totals }
import ./range_bar { RangeBar, percent }
import ./wording

// The line marks the highest worst total, so a bar that stops short of it is ruled out. With
// `supposed`, it draws those totals, and keeps the rows in their real order.
pub view TotalsChart(figures: Figures, chosen_id: Text? = none, supposed: Totals? = none) {
  live actual = standings.totals(figures)
  live totals = supposed else @actual
  live top = standings.full_points(figures)

  safest_id = standings.safest(@totals) else return
  line = @totals[safest_id].worst

  <figure class="totals-chart">
    <ol>
      for id in standings.in_order(@actual) {
        total = @totals[id]
        is_out = standings.is_ruled_out(@totals, id)
        <li class.out={is_out} class.chosen={id == chosen_id}>
          <div class="option">
            <strong>{figures.option_name(id)}</strong>
            if is_out { <small class="detail">{shortfall(total, line)}</small> }
            if id == chosen_id { <small class="detail success">"Chosen"</small> }
          </div>
          <RangeBar low={total.worst} high={total.best} top={@top}>
            <span class="line" style.left="{percent(line, @top)}%"></span>
          </RangeBar>
          <span class="total number">{wording.range(total.worst, total.best)}</span>
        </li>
      }
    </ol>
    <div class="axis" aria-hidden="true">
      for mark in 0..=10 by 2 { <span>{(@top * mark / 10).with_commas()}</span> }
    </div>
    <figcaption>
      "Each bar runs from an option's worst possible total to its best. "
      if line > 0 {
        "The line is at {line.with_commas()} points, the worst that {wording.option(figures, safest_id)} can do. "
        "An option that can't reach it is ruled out."
      }
    </figcaption>
  </figure>
}

fn shortfall(total: Total, line: Int) -> Text {
  "Ruled out, {(line - total.best).with_noun("point", "points")} short"
}

// What the team is promised about an unknown. These don't restate the arithmetic in unknowns.stet.
// They compare it with what the standings would be once the specialist had really saved a result.
part of unknowns

// Whether `saved` is `figures` with this unknown narrowed to `mark`.
spec fn is_settled(saved: Figures, figures: Figures, unknown: Unknown, mark: Int) -> Bool {
  identical(saved.options, figures.options)
    and identical(saved.criteria, figures.criteria)
    and saved.estimate(unknown.cell).low == mark
    and saved.estimate(unknown.cell).high == mark
    and every cell: Cell {
      cell == unknown.cell or saved.estimate(cell) == figures.estimate(cell)
    }
}

pub proof fn settling_gives_the_totals_that_saving_would(
  figures: Figures,
  unknown: Unknown,
  mark: Mark,
  saved: Figures,
) {
  require is_open(unknown, figures) and is_settled(saved, figures, unknown, mark)
  claim unknown.settled_at(mark, standings.totals(figures)) == standings.totals(saved)

  prove every id, _ in figures.options {
    standings.total(saved, id).worst == unknown.worst_at(mark, id, standings.total(figures, id))
      and standings.total(saved, id).best == unknown.best_at(mark, id, standings.total(figures, id))
  } by {
    one_total_follows(figures, unknown, mark, saved, id)
  }
}

proof fn one_total_follows(
  figures: Figures,
  unknown: Unknown,
  mark: Mark,
  saved: Figures,
  option_id: Text,
) {
  require is_open(unknown, figures) and is_settled(saved, figures, unknown, mark)

  spec (was, now) = (standings.total(figures, option_id), standings.total(saved, option_id))
  claim now.worst == unknown.worst_at(mark, option_id, was)
  claim now.best == unknown.best_at(mark, option_id, was)

  spec at = place(figures.criteria, unknown.cell.criterion_id)
  spec entry = figures.criteria.entry_list()[at]
  prove entry.key == unknown.cell.criterion_id and entry.value.weight == unknown.weight
  spec cell = Cell { option_id, criterion_id: entry.key }
  sum_differs_at(
    figures.criteria.entry_list(),
    at,
    it => it.value.weight * figures.estimate(Cell { option_id, criterion_id: it.key }).low,
    it => it.value.weight * saved.estimate(Cell { option_id, criterion_id: it.key }).low,
  )
  sum_differs_at(
    figures.criteria.entry_list(),
    at,
    it => it.value.weight * figures.estimate(Cell { option_id, criterion_id: it.key }).high,
    it => it.value.weight * saved.estimate(Cell { option_id, criterion_id: it.key }).high,
  )
  prove now.worst - was.worst
    == unknown.weight * saved.estimate(cell).low - unknown.weight * figures.estimate(cell).low
  prove now.best - was.best
    == unknown.weight * saved.estimate(cell).high - unknown.weight * figures.estimate(cell).high
}

// Saving a result rules out just the options whose tipping points said that it would.
pub proof fn tipping_points_come_true(
  figures: Figures,
  unknown: Unknown,
  mark: Mark,
  saved: Figures,
  option_id: Text,
) {
  require is_open(unknown, figures) and is_settled(saved, figures, unknown, mark)
  require unknown.low <= mark <= unknown.high

  spec (was, now) = (standings.totals(figures), standings.totals(saved))
  claim (standings.is_ruled_out(now, option_id) and not standings.is_ruled_out(was, option_id))
    == any point in unknown.tipping_points(was) {
      point.loser_id == option_id and unknown.is_past(point, mark)
    }

  settling_gives_the_totals_that_saving_would(figures, unknown, mark, saved)
  prove every id, other in was {
    now.has(id)
      and now[id].worst == unknown.worst_at(mark, id, other)
      and now[id].best == unknown.best_at(mark, id, other)
  }

  prove every id, _ in now { was.has(id) }
  prove unknown.ends(option_id, mark, was)
    == (standings.is_ruled_out(now, option_id) and not standings.is_ruled_out(was, option_id))
}

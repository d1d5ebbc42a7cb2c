// Where a worksheet stands, in a sentence.
import ./figures { Figures }
import ./standings { Totals }
import ./typed { isolated }

pub fn verdict(figures: Figures, totals: Totals) -> Text {
  if not figures.is_comparable() { return "This needs two options and a criterion." }
  running = standings.contenders(totals)
  if running is [only] {
    return "{isolated(figures.option_name(only))} wins, however the unknowns turn out."
  }

  if running.all(id => totals[id].worst == totals[id].best) {
    return "{running.size} options are tied, with nothing left to find out."
  }

  if running.size == totals.size { return "No option is ruled out yet." }
  "{running.size} of {totals.size} options are still in the running."
}

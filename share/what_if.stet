// The totals as they'd be if some unknowns turned out a certain way.
part what_if_proofs

import ./figures { Cell, Figures }
import ./standings { Totals, place }
import ./unknowns { Unknown }

pub type Guesses = Map<Cell, Int>

// A guess stops counting if the specialist narrows her range so that it's left outside.
pub fn guess_for(unknown: Unknown, guesses: Guesses) -> Int? {
  mark = try guesses.get(unknown.cell)
  if unknown.low <= mark <= unknown.high { mark } else { none }
}

// The guess that stands for a score: one that's within its range, while its option has a rival in
// the running.
spec fn standing_guess(figures: Figures, guesses: Guesses, cell: Cell) -> Int? {
  running = standings.contenders(standings.totals(figures))
  mark = try guesses.get(cell)
  is_in_range = figures.estimate(cell).low <= mark <= figures.estimate(cell).high
  if is_in_range and running.size > 1 and running.has(cell.option_id) { mark } else { none }
}

pub fn totals(figures: Figures, guesses: Guesses) -> Totals {
  claim every id: Text { result.has(id) == figures.options.has(id) }

  // Each guess takes the place of both ends of its range, and every other range stays.
  claim every option_id, total in result {
    total.worst == figures.criteria.entry_list().sum(it => {
      cell = Cell { option_id, criterion_id: it.key }
      it.value.weight * (standing_guess(figures, guesses, cell) else figures.estimate(cell).low)
    })
      and total.best == figures.criteria.entry_list().sum(it => {
        cell = Cell { option_id, criterion_id: it.key }
        it.value.weight * (standing_guess(figures, guesses, cell) else figures.estimate(cell).high)
      })
  }

  var supposed = standings.totals(figures)
  spec var applied = SpecMap<Cell, Int>()
  ranked = unknowns.ranked(figures)
  for done, unknown in ranked {
    invariant every id: Text { supposed.has(id) == figures.options.has(id) }
    invariant every id, total in supposed {
      total.worst == worst_with(applied, figures, id)
        and total.best == best_with(applied, figures, id)
    }

    invariant every i, it in ranked {
      applied.get(it.cell) == if i < done { guess_for(it, guesses) } else { none }
    }

    invariant every cell: Cell {
      if applied.has(cell) { applied.get(cell) == standing_guess(figures, guesses, cell) }
    }

    mark = guess_for(unknown, guesses) else continue
    prove every id, _ in figures.options {
      worst_with(applied.with_entry(unknown.cell, mark), figures, id)
          == unknown.worst_at(mark, id, supposed[id])
        and best_with(applied.with_entry(unknown.cell, mark), figures, id)
          == unknown.best_at(mark, id, supposed[id])
    } by {
      one_more_guess(applied, figures, unknown.cell, mark, id)
    }

    supposed = unknown.settled_at(mark, supposed)
    spec applied = applied.with_entry(unknown.cell, mark)
  }

  prove every cell: Cell {
    if open_range(figures, cell) is some(it)
        and standing_guess(figures, guesses, cell) is not none {
      ranked.has(it) and applied.has(cell)
    }
  }

  supposed
}

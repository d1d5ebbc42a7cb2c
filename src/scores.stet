// Giving a score, which only its criterion's specialist does.
import calls { Edit }
import server/backend { Tx }
import ../share/figures { Cell, Estimate, Figures, Score }
import ./access
import ./event { Rescore }
import ./history
import ./state { State }
import ./worksheet { Worksheet }

// Each score is edited by itself, so specialists who save at the same time don't disturb each
// other.
export mutation set(
  edit db: State,
  edit tx: Tx,
  sheet_id: Text,
  cell: Cell,
  change: Edit<Estimate>,
) -> Estimate {
  // It's accepted exactly when it's hers to give, and nobody has changed it since she saw it. The
  // daily limit in `State.rules` comes afterward.
  claim succeeds
    == (old db.worksheets.row(sheet_id) is some(before)
      and before.decision is none
      and before.figures.options.has(cell.option_id)
      and before.figures.criteria.get(cell.criterion_id)?.specialist_id == tx.user_id
      and change.over(before.figures.estimate(cell)) returns _)

  // The cell then has the figures that she sent, and nothing else in any worksheet is different.
  claim if succeeds {
    old db.worksheets.row(sheet_id) is some(before)
      and db.worksheets.row(sheet_id) is some(after)
      and result == change.over(before.figures.estimate(cell))
      and after.figures.scores.get(cell)?.estimate == result
      and differs_only_in(cell, before, after)
  }

  claim db.keeps_other_worksheets(old db, sheet_id)

  // The score is hers from now on, unless it already had just those figures and notes.
  claim if succeeds
      and old db.worksheets.row(sheet_id) is some(before)
      and db.worksheets.row(sheet_id) is some(after) {
    if before.figures.scores.get(cell)?.estimate == result {
      identical(after, before)
    } else {
      after.figures.scores.get(cell)
        == Score { estimate: result, scorer_id: tx.user_id, given: tx.now }
    }
  }

  var sheet = access.worksheet_to_score(db, tx, sheet_id, cell)
  was = copy sheet.figures.scores.get(cell)?.estimate
  estimate = change.over(sheet.figures.estimate(cell))

  // Saving a score as it was mustn't take it over, or look like news to the chief engineer.
  if was == estimate { return estimate }

  sheet.figures.scores[cell] = Score { estimate, scorer_id: tx.user_id, given: tx.now }
  rescore = Rescore {
    option: sheet.option(cell.option_id).name,
    criterion: sheet.criterion(cell.criterion_id).name,
    was,
    now: estimate,
  }

  history.save(edit db, edit tx, sheet_id, sheet, :scored(rescore))
  estimate
}

spec fn differs_only_in(cell: Cell, before: Worksheet, after: Worksheet) -> Bool {
  identical(after, Worksheet {
    ..before,
    figures: Figures { ..before.figures, scores: after.figures.scores },
  })
    and every other: Cell {
      other == cell or after.figures.scores.get(other) == before.figures.scores.get(other)
    }
}

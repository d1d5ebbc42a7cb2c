// Giving a score, which only its criterion's specialist does.
import calls { Edit }
import server/backend { Tx }
import ../share/figures { Cell, Estimate, Score }
import ./access
import ./event { Rescore }
import ./history
import ./state { State }

// Each score is edited by itself, so specialists who save at the same time don't disturb each
// other.
export mutation set(
  edit db: State,
  edit tx: Tx,
  sheet_id: Text,
  cell: Cell,
  change: Edit<Estimate>,
) -> Estimate {
  var sheet = access.worksheet_to_score(db, tx, sheet_id, cell)
  was = copy sheet.figures.scores.get(cell)?.estimate
  estimate = change.over(sheet.figures.estimate(cell))

  // Saving a score as it was mustn't take it over, or look like news to the chief engineer.
  if was == estimate { return estimate }

  sheet.figures.scores[cell] = Score { estimate, scorer_id: tx.user_id, given: tx.now }
  rescore = Rescore {
    option: sheet.option(cell.option_id).name,
    criterion: sheet.criterion(cell.criterion_id).name,
    was,
    now: estimate,
  }

  history.save(edit db, edit tx, sheet_id, sheet, :scored(rescore))
  estimate
}

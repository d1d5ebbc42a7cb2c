// How one change may take a worksheet from `before` to `after`. `State.rules` holds every mutation
// to these, and no mutation calls them itself.
import ../share/figures { Figures }
import ../share/standings
import ./worksheet { Worksheet }

// Whether nothing but the scores is different.
pub fn changes_only_scores(before: Worksheet?, after: Worksheet?) -> Bool {
  (some(was), some(now)) = (before, after) else return false
  now == Worksheet { ..was, figures: Figures { ..was.figures, scores: now.figures.scores } }
    and keeps_order(was.figures, now.figures)
}

// `==` ignores a Map's order, but that order decides the ties in the ranking.
fn keeps_order(was: Figures, now: Figures) -> Bool {
  now.options.keys() == was.options.keys() and now.criteria.keys() == was.criteria.keys()
}

// Whether each new or changed score is in the user's name, and on a criterion that's hers both
// before the change and after it. So taking one over is a change of its own, with its own entry in
// the history. A new worksheet has nobody to take one from.
pub fn writes_only_own_scores(before: Worksheet?, after: Worksheet?, user_id: Str) -> Bool {
  now = after else return true
  now.figures.scores.all((cell, score) => {
    (before is some(was) and was.figures.scores.get(cell) == score)
      or (score.scorer_id == user_id
        and is_assigned(now, cell.criterion_id, user_id)
        and is_assigned(before else now, cell.criterion_id, user_id))
  })
}

fn is_assigned(sheet: Worksheet, criterion_id: Str, user_id: Str) -> Bool {
  sheet.figures.criteria.get(criterion_id) is some(criterion) and criterion.specialist_id == user_id
}

// Whether every score is still there, unless its option or its criterion has gone.
pub fn keeps_scores(before: Worksheet?, after: Worksheet?) -> Bool {
  (some(was), some(now)) = (before, after) else return true
  was.figures.scores.all((cell, _) => {
    now.figures.scores.has(cell)
      or not now.figures.options.has(cell.option_id)
      or not now.figures.criteria.has(cell.criterion_id)
  })
}

// Whether any decision is the user's own, is a real choice of an option that could win, and
// changes nothing else.
pub fn decides_fairly(before: Worksheet?, after: Worksheet?, user_id: Str) -> Bool {
  now = after else return true
  decision = now.decision else return true
  was = before else return false
  now == Worksheet { ..was, decision }
    and keeps_order(was.figures, now.figures)
    and decision.chief_id == user_id
    and now.figures.options.size >= 2
    and now.figures.criteria.size >= 1
    and now.figures.options.has(decision.option_id)
    and not standings.is_ruled_out(standings.totals(was.figures), decision.option_id)
}

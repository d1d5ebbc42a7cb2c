// How one change may take a worksheet from `before` to `after`. `State.rules` holds every mutation
// to these, and no mutation calls them itself.
import ../share/figures { Figures }
import ../share/plan { Investigation }
import ../share/standings
import ./worksheet { Worksheet }

// Whether nothing but the scores and the investigations is different.
pub fn keeps_setup(before: Worksheet?, after: Worksheet?) -> Bool {
  (some(was), some(now)) = (before, after) else return false
  now == Worksheet {
    ..was,
    figures: Figures { ..was.figures, scores: now.figures.scores },
    plan: now.plan,
  }
    and now.plan.budget == was.plan.budget
    and keeps_order(was.figures, now.figures)
}

// `==` ignores a Map's order, but that order decides the ties in the ranking.
fn keeps_order(was: Figures, now: Figures) -> Bool {
  now.options.keys() == was.options.keys() and now.criteria.keys() == was.criteria.keys()
}

// Whether each new or changed score is in the user's name, and on a criterion that's hers both
// before the change and after it. So taking one over is a change of its own, with its own entry in
// the history. A new worksheet has nobody to take one from.
pub fn writes_only_own_scores(before: Worksheet?, after: Worksheet?, user_id: Str) -> Bool {
  now = after else return true
  now.figures.scores.all((cell, score) => {
    (before is some(was) and was.figures.scores.get(cell) == score)
      or (score.scorer_id == user_id
        and is_assigned(now, cell.criterion_id, user_id)
        and is_assigned(before else now, cell.criterion_id, user_id))
  })
}

fn is_assigned(sheet: Worksheet, criterion_id: Str, user_id: Str) -> Bool {
  sheet.figures.criteria.get(criterion_id) is some(criterion) and criterion.specialist_id == user_id
}

// Whether every score is still there, unless its option or its criterion has gone.
pub fn keeps_scores(before: Worksheet?, after: Worksheet?) -> Bool {
  (some(was), some(now)) = (before, after) else return true
  was.figures.scores.all((cell, _) => {
    now.figures.scores.has(cell)
      or not now.figures.options.has(cell.option_id)
      or not now.figures.criteria.has(cell.criterion_id)
  })
}

// Whether each open investigation was open before, or is a proposal on a criterion of the user's.
// She may also have edited one of hers. A chief engineer may have approved one, or taken options
// out of it.
pub fn opens_fairly(before: Worksheet?, after: Worksheet?, user_id: Str, is_chief: Bool) -> Bool {
  now = after else return true
  now.plan.open.all(it => {
    (before is some(was)
        and was.plan.open.any(earlier => earlier == it or (is_chief and goes_on_as(earlier, it))))
      or (it.due is none and is_assigned(before else now, it.criterion_id, user_id))
      or (before is some(was)
        and is_assigned(was, it.criterion_id, user_id)
        and was.plan.open.any(earlier => differs_only_in_terms(earlier, it)))
  })
}

fn differs_only_in_terms(was: Investigation, now: Investigation) -> Bool {
  now == Investigation { ..was, work: now.work, days: now.days }
}

pub fn goes_on_as(was: Investigation, now: Investigation) -> Bool {
  now.id == was.id
    and now.work == was.work
    and now.days == was.days
    and now.criterion_id == was.criterion_id
    and now.option_ids.all(id => was.option_ids.has(id))
    and (was.due is none or now.due == was.due)
}

// Whether each open investigation is still there, unless it's the user's own, and either was
// a proposal, or is now finished or edited.
pub fn closes_only_own(before: Worksheet?, after: Worksheet?, user_id: Str) -> Bool {
  (some(was), some(now)) = (before, after) else return true
  was.plan.open.all(it => {
    now.plan.open.has(it)
      or (is_assigned(was, it.criterion_id, user_id)
        and (it.due is none
          or now.plan.finished.last()?.id == it.id
          or now.plan.open.any(later => differs_only_in_terms(it, later))))
  })
}

// Whether the finished investigations are as they were, apart from at most one more. That one is in
// the user's name, and has the days of an approved one on a criterion of hers.
pub fn finishes_fairly(before: Worksheet?, after: Worksheet?, user_id: Str) -> Bool {
  now = after else return true
  was = before else return now.plan.finished.is_empty()
  if now.plan.finished == was.plan.finished { return true }
  added = now.plan.finished.last() else return false
  now.plan.finished[..now.plan.finished.size - 1] == was.plan.finished
    and added.finisher_id == user_id
    and was.plan.open.any(it => {
      it.id == added.id
        and it.due is not none
        and it.days == added.outline.days
        and is_assigned(was, it.criterion_id, user_id)
    })
}

// Whether any decision is the user's own, is a real choice of an option that could win, and
// changes nothing else.
pub fn decides_fairly(before: Worksheet?, after: Worksheet?, user_id: Str) -> Bool {
  now = after else return true
  decision = now.decision else return true
  was = before else return false
  now == Worksheet { ..was, decision }
    and keeps_order(was.figures, now.figures)
    and decision.chief_id == user_id
    and now.figures.options.size >= 2
    and now.figures.criteria.size >= 1
    and now.figures.options.has(decision.option_id)
    and not standings.is_ruled_out(standings.totals(was.figures), decision.option_id)
}

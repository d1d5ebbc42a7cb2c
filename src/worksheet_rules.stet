// How one change may alter a worksheet. `State.rules` holds every mutation to these, and no
// mutation calls them itself. Each heading is a rule that NOTES.md has in bold. Its first function
// is the whole rule, and the rest compare one worksheet `before` and `after`.
import server/saved_state { Tx }
import ../share/figures { Figures }
import ../share/plan { Investigation }
import ../share/standings
import ./state { State, is_by_chief }
import ./worksheet { Worksheet }

// ## Only a chief engineer sets up a worksheet

pub fn only_chief_sets_up(before: State, after: State, tx: Tx) -> Bool {
  is_by_chief(tx)
    or after.worksheets.all_changes(before.worksheets, (_, was, now) => keeps_setup(was, now))
}

// Whether nothing but the scores and the investigations is different.
fn keeps_setup(before: Worksheet?, after: Worksheet?) -> Bool {
  (some(was), some(now)) = (before, after) else return false
  now == Worksheet {
    ..was,
    figures: Figures { ..was.figures, scores: now.figures.scores },
    plan: now.plan,
  }
    and now.plan.budget == was.plan.budget
    and keeps_order(was.figures, now.figures)
}

// `==` ignores a Map's order, but that order decides the ties in the ranking.
fn keeps_order(was: Figures, now: Figures) -> Bool {
  now.options.keys() == was.options.keys() and now.criteria.keys() == was.criteria.keys()
}

// ## Only a criterion's specialist changes its scores

pub fn only_specialist_scores(before: State, after: State, tx: Tx) -> Bool {
  after.worksheets.all_changes(before.worksheets, (_, was, now) => {
    writes_only_own_scores(was, now, tx.user_id) and keeps_scores(was, now)
  })
}

// Whether each new or changed score is in the user's name, and on a criterion that's hers both
// before the change and after it. So taking one over is a change of its own, with its own entry in
// the history. A new worksheet has nobody to take one from.
fn writes_only_own_scores(before: Worksheet?, after: Worksheet?, user_id: Str) -> Bool {
  now = after else return true
  now.figures.scores.all((cell, score) => {
    (before is some(was) and was.figures.scores.get(cell) == score)
      or (score.scorer_id == user_id
        and is_assigned(now, cell.criterion_id, user_id)
        and is_assigned(before else now, cell.criterion_id, user_id))
  })
}

fn is_assigned(sheet: Worksheet, criterion_id: Str, user_id: Str) -> Bool {
  sheet.figures.criteria.get(criterion_id) is some(criterion) and criterion.specialist_id == user_id
}

// Whether every score is still there, unless its option or its criterion has gone.
fn keeps_scores(before: Worksheet?, after: Worksheet?) -> Bool {
  (some(was), some(now)) = (before, after) else return true
  was.figures.scores.all((cell, _) => {
    now.figures.scores.has(cell)
      or not now.figures.options.has(cell.option_id)
      or not now.figures.criteria.has(cell.criterion_id)
  })
}

// ## A criterion's specialist proposes or edits, and a chief engineer approves or cancels

pub fn investigations_go_by_role(before: State, after: State, tx: Tx) -> Bool {
  is_chief = is_by_chief(tx)
  after.worksheets.all_changes(before.worksheets, (_, was, now) => {
    opens_fairly(was, now, tx.user_id, is_chief)
      and (is_chief or closes_or_edits_only_own(was, now, tx.user_id))
  })
}

// Whether each open investigation was open before, or is a proposal on a criterion of the user's.
// She may also have edited one of hers. A chief engineer may have approved one, or taken options
// out of it.
fn opens_fairly(before: Worksheet?, after: Worksheet?, user_id: Str, is_chief: Bool) -> Bool {
  now = after else return true
  now.plan.open.all(it => {
    (before is some(was)
        and was.plan.open.any(
          earlier => earlier == it or (is_chief and is_only_approved_or_cut(earlier, it))
        ))
      or (it.due is none and is_assigned(before else now, it.criterion_id, user_id))
      or (before is some(was)
        and is_assigned(was, it.criterion_id, user_id)
        and was.plan.open.any(earlier => differs_only_in_terms(earlier, it)))
  })
}

// What its specialist may do to an open investigation, which is to change its wording and days.
fn differs_only_in_terms(was: Investigation, now: Investigation) -> Bool {
  now == Investigation { ..was, work: now.work, days: now.days }
}

// What a chief engineer may do to one that stays open. She may approve it, but not move or undo its
// due date afterward. It may also lose options, as it does when she removes one.
pub fn is_only_approved_or_cut(was: Investigation, now: Investigation) -> Bool {
  now.id == was.id
    and now.work == was.work
    and now.days == was.days
    and now.criterion_id == was.criterion_id
    and now.option_ids.all(id => was.option_ids.has(id))
    and (was.due is none or now.due == was.due)
}

// Whether each open investigation is still just as it was, unless it's the user's own. She may have
// withdrawn a proposal of hers, or finished or edited one.
fn closes_or_edits_only_own(before: Worksheet?, after: Worksheet?, user_id: Str) -> Bool {
  (some(was), some(now)) = (before, after) else return true
  was.plan.open.all(it => {
    now.plan.open.has(it)
      or (is_assigned(was, it.criterion_id, user_id)
        and (it.due is none
          or now.plan.finished.last()?.id == it.id
          or now.plan.open.any(later => differs_only_in_terms(it, later))))
  })
}

// ## Its specialist finishes an investigation, which then never changes

pub fn only_specialist_finishes(before: State, after: State, tx: Tx) -> Bool {
  after.worksheets.all_changes(before.worksheets, (_, was, now) => {
    finishes_fairly(was, now, tx.user_id)
  })
}

// Whether the finished investigations are as they were, apart from at most one more. That one is in
// the user's name, and has the days of an approved one on a criterion of hers.
pub fn finishes_fairly(before: Worksheet?, after: Worksheet?, user_id: Str) -> Bool {
  now = after else return true
  was = before else return now.plan.finished.is_empty()
  if now.plan.finished == was.plan.finished { return true }
  added = now.plan.finished.last() else return false
  now.plan.finished[..now.plan.finished.size - 1] == was.plan.finished
    and added.finisher_id == user_id
    and was.plan.open.any(it => {
      it.id == added.id
        and it.due is not none
        and it.days == added.outline.days
        and is_assigned(was, it.criterion_id, user_id)
    })
}

// ## A choice is of a contender, and changes no figure

pub fn choice_is_fair(before: State, after: State, tx: Tx) -> Bool {
  after.worksheets.all_changes(before.worksheets, (_, was, now) => {
    decides_fairly(was, now, tx.user_id)
  })
}

// Whether any decision is the user's own, is a real choice of an option that could win, and
// changes nothing else.
pub fn decides_fairly(before: Worksheet?, after: Worksheet?, user_id: Str) -> Bool {
  now = after else return true
  decision = now.decision else return true
  was = before else return false
  now == Worksheet { ..was, decision }
    and keeps_order(was.figures, now.figures)
    and decision.chief_id == user_id
    and now.figures.options.size >= 2
    and now.figures.criteria.size >= 1
    and now.figures.options.has(decision.option_id)
    and not standings.is_ruled_out(standings.totals(was.figures), decision.option_id)
}

// ## A decided worksheet is never changed or deleted

pub fn decided_stays_frozen(before: State, after: State) -> Bool {
  after.worksheets.all_old_rows(before.worksheets, sheet => sheet.decision is none)
}

// Finishing an approved investigation, which only its criterion's specialist does.
import calls { Edit, Seen }
import server/backend { Tx }
import ../share/figures { Cell, Estimate, Figures, Score }
import ../share/plan { Brief, Finished, Notes, Range }
import ./access
import ./history
import ./soundness
import ./state { State }

// `seen` has the notes of each score that it covers, and `change` has its range, in the
// investigation's order. Like any score, they're refused if one has changed since she saw it.
export mutation finish(
  edit db: State,
  edit tx: Tx,
  sheet_id: Text,
  id: Text,
  seen: Seen<List<Notes>>,
  change: Edit<List<Range>>,
  finding: Brief,
) -> List<Range> {
  var (sheet, at) = access.own_investigation(db, tx, sheet_id, id)
  spec was = sheet
  investigation = sheet.plan.open.remove(at)
  if not investigation.is_approved() {
    fail calls.forbidden("That has to be approved before it can be finished.")
  }

  before = investigation.ranges(sheet.figures)
  after = change.over(before)
  notes = investigation.notes(sheet.figures)
  seen.check_unchanged(notes)
  if after.map(it => it.option_id) != investigation.option_ids {
    fail calls.invalid("Give one range for each score that it covers.")
  }

  rescore(edit sheet.figures, investigation.criterion_id, after, finding, tx.user_id, tx.now)
  outline = investigation.outline(sheet.figures)
  finished = Finished { id, outline, finding, before, after, finisher_id: tx.user_id, made: tx.now }
  sheet.plan.finished.push(finished)
  prove if soundness.is_within_budget(was.plan) { soundness.is_within_budget(sheet.plan) }
  prove if soundness.cover_each_once(was.plan.open) { soundness.cover_each_once(sheet.plan.open) }
  prove if soundness.are_placed(was.plan.open, was.figures) {
    soundness.are_placed(sheet.plan.open, sheet.figures)
  }

  history.save(edit db, edit tx, sheet_id, sheet, :finished(finished, notes))
  after
}

// The finding becomes each score's evidence, and its next step is cleared. As in scores.set, a
// score that comes out just as it was isn't taken over.
fn rescore(
  edit figures: Figures,
  criterion_id: Str,
  ranges: [Range],
  finding: Brief,
  user_id: Str,
  now: Moment,
) {
  claim is_rescored(old figures, figures, criterion_id, ranges, user_id)
  claim every range in ranges {
    has_finding(figures, Cell { option_id: range.option_id, criterion_id }, finding)
  }

  for done, range in ranges {
    invariant is_rescored(old figures, figures, criterion_id, ranges[..done], user_id)
    invariant every it in ranges[..done] {
      has_finding(figures, Cell { option_id: it.option_id, criterion_id }, finding)
    }

    cell = Cell { option_id: range.option_id, criterion_id }
    estimate = Estimate { low: range.low, high: range.high, evidence: finding, next_step: "" }
    if figures.scores.get(cell)?.estimate != estimate {
      figures.scores[cell] = Score { estimate, scorer_id: user_id, given: now }
    }
  }
}

spec fn has_finding(figures: Figures, cell: Cell, finding: Str) -> Bool {
  figures.scores.get(cell) is some(score)
    and score.estimate.evidence == finding
    and score.estimate.next_step == ""
}

// Whether the only difference is that some of these scores are now in the user's name.
spec fn is_rescored(
  was: Figures,
  now: Figures,
  criterion_id: Str,
  ranges: [Range],
  user_id: Str,
) -> Bool {
  identical(now.options, was.options)
    and identical(now.criteria, was.criteria)
    and every cell: Cell {
      now.scores.get(cell) == was.scores.get(cell)
        or (now.scores.get(cell)?.scorer_id == user_id
          and cell.criterion_id == criterion_id
          and any range in ranges { range.option_id == cell.option_id })
    }
}

// Setting a worksheet's budget of days, and approving proposals within it. Only a chief engineer
// does these.
import calls { Edit, Seen }
import time
import server/backend { Tx }
import ../share/plan { Budget, Investigation, Plan, Terms }
import ../share/suggestion { suggest }
import ../share/worth { Stakes }
import ./access
import ./history
import ./soundness
import ./state { State }
import ./worksheet { Worksheet }
import ./worksheet_rules

export mutation set(edit db: State, edit tx: Tx, sheet_id: Text, change: Edit<Budget>) -> Budget {
  var sheet = access.worksheet_to_lead(db, tx, sheet_id)
  was = copy sheet.plan.budget
  budget = change.over(was)
  sheet.plan.budget = budget
  check_fits(sheet.plan)
  history.save(edit db, edit tx, sheet_id, sheet, :budget_set(was, budget))
  budget
}

export mutation approve(
  edit db: State,
  edit tx: Tx,
  sheet_id: Text,
  seen: Seen<Investigation>,
  due: time.Date,
) {
  sheet = access.worksheet_to_lead(db, tx, sheet_id)
  proposal = copy sheet.plan.open[sheet.place_of_open(seen.value.id)]
  seen.check_unchanged(proposal)
  if proposal.is_approved() { fail calls.invalid("That has already been approved.") }
  approve_all(edit db, edit tx, sheet_id, sheet, [proposal], due)
}

// `seen` has the proposals that she was shown as the suggestion.
export mutation approve_suggestion(
  edit db: State,
  edit tx: Tx,
  sheet_id: Text,
  seen: Seen<Map<Text, Terms>>,
  due: time.Date,
) {
  sheet = access.worksheet_to_lead(db, tx, sheet_id)
  suggested = suggest(sheet.plan, Stakes(sheet.figures))
  seen.check_unchanged(
    suggested.terms(),
    message: "The suggestion has changed since you saw it, so nothing was approved.",
  )
  if suggested.proposals.is_empty() { fail calls.invalid("Nothing is suggested.") }
  approve_all(edit db, edit tx, sheet_id, sheet, suggested.proposals, due)
}

fn approve_all(
  edit db: State,
  edit tx: Tx,
  sheet_id: Str,
  take sheet: Worksheet,
  proposals: [Investigation],
  due: time.Date,
) {
  proved require every it in proposals { it.due is none }

  if due < time.date(tx.now) {
    fail calls.invalid("Pick today or a later day. It's {time.date(tx.now)} in UTC.", field: "due")
  }

  sheet.plan.open = with_due_date(sheet.plan.open, proposals, due)
  prove every now in sheet.plan.open {
    any was in old sheet.plan.open { worksheet_rules.is_only_approved_or_cut(was, now) }
  }

  check_fits(sheet.plan)
  outlines = proposals.map(it => it.outline(sheet.figures))
  history.save(edit db, edit tx, sheet_id, sheet, :approved(outlines, due))
}

fn with_due_date(
  open: [Investigation],
  proposals: [Investigation],
  due: time.Date,
) -> List<Investigation> {
  proved require every it in proposals { it.due is none }
  claim result.size == open.size and every i, was in open {
    if proposals.has(was) {
      was.due is none and result[i] == Investigation { ..was, due }
    } else {
      result[i] == was
    }
  }

  open.map(it => if proposals.has(it) { Investigation { ..it, due } } else { it })
}

pub fn check_fits(plan: Plan) {
  claim succeeds == soundness.is_within_budget(plan)

  shortfall = plan.days_used() - plan.budget
  if shortfall > 0 {
    fail calls.invalid("That would leave the budget {shortfall.with_noun("day", "days")} short.")
  }
}

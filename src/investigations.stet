// Proposing an investigation, and editing, withdrawing or cancelling one.
import calls { Edit, Seen }
import time
import server/backend { Now, Tx, User }
import ../share/figures { Cell }
import ../share/plan { Brief, Days, Investigation, Plan, Terms }
import ../share/typed { isolated, quoted }
import ./access
import ./budget
import ./event { Change }
import ./history
import ./state { State }
import ./worksheet { Worksheet }

pub data Proposal { work: Brief, days: Days, criterion_id: Text, option_ids: List<Text> }

// Returns the new investigation's id.
export mutation propose(edit db: State, edit tx: Tx, sheet_id: Text, proposal: Proposal) -> Text {
  Proposal { work, days, criterion_id, option_ids } = proposal
  var sheet = access.worksheet_to_investigate(db, tx, sheet_id, criterion_id)
  id = tx.new_id()
  in_order = free_options(sheet, criterion_id, option_ids)
  proposed = Investigation { id, work, days, criterion_id, option_ids: in_order }
  sheet.plan.open.push(proposed)
  history.save(edit db, edit tx, sheet_id, sheet, :proposed(proposed.outline(sheet.figures)))
  id
}

// Gives these options once each and in the worksheet's order, if a new investigation may cover
// them.
fn free_options(sheet: Worksheet, criterion_id: Str, option_ids: [Text]) -> List<Text> {
  claim if succeeds {
    result.size >= 1
      and (every id in result { sheet.figures.options.has(id) })
      and every it in sheet.plan.open {
        it.criterion_id != criterion_id or every id in it.option_ids { not result.has(id) }
      }
  }

  if option_ids.is_empty() {
    fail calls.invalid("Pick one or more options.", field: "option_ids")
  }

  for done, option_id in option_ids {
    invariant every id in option_ids[..done] {
      sheet.figures.options.has(id) and every it in sheet.plan.open {
        it.criterion_id != criterion_id or not it.option_ids.has(id)
      }
    }

    option = sheet.option(option_id)
    if sheet.plan.covering(Cell { option_id, criterion_id }) is some(other) {
      message = "{quoted(other.work)} already covers {isolated(option.name)}."
      fail calls.invalid(message, field: "option_ids")
    }
  }

  in_order = sheet.figures.options.keys().filter(id => option_ids.has(id))
  prove in_order.has(option_ids[0])
  in_order
}

// An approved investigation's days are in use, so it can only grow by the days that are left.
export mutation update(
  edit db: State,
  edit tx: Tx,
  sheet_id: Text,
  id: Text,
  change: Edit<Terms>,
) -> Terms {
  // It's accepted exactly when it's open and hers, is as she saw it, and fits the budget if it's
  // approved. The daily limit in `State.rules` comes afterward.
  claim succeeds
    == (old db.worksheets.row(sheet_id) is some(before)
      and before.decision is none
      and before.plan.open.find_where(it => it.id == id) is some(place)
      and before.figures.criteria.get(before.plan.open[place].criterion_id)?.specialist_id
        == tx.user_id
      and change.over(before.plan.open[place].terms()) returns sent
      and fits_budget(before.plan, before.plan.open[place], sent))

  // It then has the wording and the days that she sent, and nothing else in any worksheet is
  // different.
  claim if succeeds {
    old db.worksheets.row(sheet_id) is some(before)
      and db.worksheets.row(sheet_id) is some(after)
      and before.plan.open.find_where(it => it.id == id) is some(place)
      and result == change.over(before.plan.open[place].terms())
      and is_edited(before, after, place, result)
  }

  claim db.keeps_other_worksheets(old db, sheet_id)

  var (sheet, at) = access.own_investigation(db, tx, sheet_id, id)
  was = copy sheet.plan.open[at]
  terms = change.over(was.terms())
  now = Investigation { ..was, work: terms.work, days: terms.days }
  sheet.plan.open[at] = now
  budget.check_fits(sheet.plan)
  edited = Change.investigation_changed(was.outline(sheet.figures), now.outline(sheet.figures))
  history.save(edit db, edit tx, sheet_id, sheet, edited)
  terms
}

spec fn fits_budget(plan: Plan, was: Investigation, sent: Terms) -> Bool {
  extra = if was.due is none { 0 } else { sent.days - was.days }
  extra <= plan.days_left()
}

spec fn is_edited(before: Worksheet, after: Worksheet, place: Int, terms: Terms) -> Bool {
  identical(after, Worksheet { ..before, plan: Plan { ..before.plan, open: after.plan.open } })
    and after.plan.open.size == before.plan.open.size
    and every i, was in before.plan.open {
      after.plan.open[i]
        == if i == place {
          Investigation { ..was, work: terms.work, days: terms.days }
        } else {
          was
        }
    }
}

export mutation withdraw(edit db: State, edit tx: Tx, sheet_id: Text, id: Text) {
  var (sheet, at) = access.own_investigation(db, tx, sheet_id, id)
  withdrawn = sheet.plan.open.remove(at)
  if withdrawn.is_approved() {
    fail calls.forbidden("That has been approved, so only a chief engineer can cancel it.")
  }

  history.save(edit db, edit tx, sheet_id, sheet, :withdrew(withdrawn.outline(sheet.figures)))
}

export mutation cancel(edit db: State, edit tx: Tx, sheet_id: Text, seen: Seen<Investigation>) {
  var sheet = access.worksheet_to_lead(db, tx, sheet_id)
  at = sheet.place_of_open(seen.value.id)
  cancelled = sheet.plan.open.remove(at)
  seen.check_unchanged(cancelled)
  history.save(edit db, edit tx, sheet_id, sheet, :cancelled(cancelled.outline(sheet.figures)))
}

// The day in UTC, which says what's overdue. It's a query of its own, since one that takes the time
// is run again every few seconds for each page that shows it.
export query today(_user: User, now: Now) -> time.Date { time.date(now) }

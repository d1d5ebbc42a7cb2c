// The chief engineer's final choice, which freezes a worksheet.
import calls { Seen }
import server/backend { Tx }
import ../share/standings
import ../share/typed { isolated }
import ./access
import ./history
import ./roles { Role }
import ./state { State }
import ./worksheet { Basis, Decision, Reason }

export mutation make(
  edit db: State,
  edit tx: Tx,
  sheet_id: Text,
  seen: Seen<Basis>,
  option_id: Text,
  reason: Reason,
) {
  // The rules would all hold if every choice were refused, so this claims exactly when one isn't.
  claim succeeds
    == (tx.role >= Role.chief.rank()
      and old db.worksheets.row(sheet_id) is some(open)
      and open.decision is none
      and open.topic == seen.value.topic
      and open.figures == seen.value.figures
      and open.plan.budget == seen.value.plan.budget
      and open.plan.open == seen.value.plan.open
      and open.plan.finished.size == seen.value.plan.finished_count
      and open.figures.options.size >= 2
      and open.figures.criteria.size >= 1
      and open.figures.options.has(option_id)
      and not standings.is_ruled_out(standings.totals(open.figures), option_id))

  // What's frozen is exactly what she was shown, with the option that she picked and her reason.
  claim if succeeds {
    db.worksheets.row(sheet_id) is some(frozen)
      and frozen.figures == seen.value.figures
      and frozen.topic == seen.value.topic
      and frozen.plan.budget == seen.value.plan.budget
      and frozen.plan.open == seen.value.plan.open
      and frozen.plan.finished.size == seen.value.plan.finished_count
      and frozen.decision == Decision { option_id, reason, chief_id: tx.user_id, made: tx.now }
  }

  claim db.keeps_other_worksheets(old db, sheet_id)

  var sheet = access.worksheet_to_lead(db, tx, sheet_id)
  changed = if sheet.plan.digest() == seen.value.plan {
    "figures"
  } else {
    "budget or investigations"
  }

  seen.check_unchanged(
    sheet.basis(),
    message: "The {changed} have changed since you saw them, so nothing was frozen. Look them over, and choose again.",
  )
  if not sheet.figures.is_comparable() {
    fail calls.invalid("A choice needs at least two options and a criterion.")
  }

  option = sheet.option(option_id)
  totals = standings.totals(sheet.figures)
  prove db.worksheets.row(sheet_id) is some(open)
    and identical(standings.totals(open.figures), totals)
  if standings.is_ruled_out(totals, option_id) {
    name = isolated(option.name)
    fail calls.invalid("{name} is ruled out, since its best total is below another's worst.")
  }

  sheet.decision = Decision { option_id, reason, chief_id: tx.user_id, made: tx.now }
  prove sheet.figures == seen.value.figures
  history.save(edit db, edit tx, sheet_id, sheet, :chose(option.name))
}

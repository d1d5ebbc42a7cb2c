// The chief engineer's final choice, which freezes a worksheet.
import calls { Seen }
import server/backend { Tx }
import ../share/standings
import ./access
import ./history
import ./state { State }
import ./worksheet { Basis, Decision, Reason }

export mutation make(
  edit db: State,
  edit tx: Tx,
  sheet_id: Text,
  seen: Seen<Basis>,
  option_id: Text,
  reason: Reason,
) {
  // What's frozen is exactly what she was shown, with the option that she picked.
  claim if succeeds {
    db.worksheets.row(sheet_id) is some(frozen)
      and frozen.figures == seen.value.figures
      and frozen.topic == seen.value.topic
      and frozen.decision?.option_id == option_id
  }

  var sheet = access.worksheet_to_lead(db, tx, sheet_id)
  seen.check_unchanged(
    sheet.basis(),
    message: "The figures have changed since you saw them, so nothing was frozen. Look them over, and choose again.",
  )
  if not sheet.figures.is_comparable() {
    fail calls.invalid("A choice needs at least two options and a criterion.")
  }

  option = sheet.option(option_id)
  if standings.is_ruled_out(standings.totals(sheet.figures), option_id) {
    fail calls.invalid("{option.name} is ruled out, since its best total is below another's worst.")
  }

  sheet.decision = Decision { option_id, reason, chief_id: tx.user_id, made: tx.now }
  history.save(edit db, edit tx, sheet_id, sheet, :chose(option.name))
}

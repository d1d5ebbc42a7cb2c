// These tests break each rule in `State.rules` on purpose. The mutations never do, so nothing else
// would notice if a rule were weakened or removed.
import ./worksheet { Topic }

fn open_sheet() -> Worksheet {
  Worksheet { topic: Topic { question: "Which radio?" }, started: Moment.epoch() }
}

// Returns whether the rules let someone make this edit, starting from a State with one worksheet.
// "chief" is a chief engineer, and anyone else is a specialist.
fn is_allowed(user_id: Str, make_edit: fn(edit State)) -> Bool {
  var before = State {}
  before.worksheets.insert("1", open_sheet())
  role = if user_id == "chief" { Role.chief } else { Role.specialist }
  var after = copy before, tx = saved_state.fake_tx(user_id, Moment.epoch(), role.rank())
  make_edit(edit after)
  saved_state.run_rules(before, after, edit tx)
  tx.broken_rule is none
}

test "only a chief engineer sets someone else's name" {
  expect is_allowed(each("ann", "chief"), db => db.names.put("ann", "Ann"))
  expect not is_allowed("bo", db => db.names.put("ann", "Ann"))
}

test "only a chief engineer starts or deletes a worksheet" {
  user_id = each("ann", "chief")
  expect is_allowed(user_id, db => db.worksheets.put("2", open_sheet())) == (user_id == "chief")
  expect is_allowed(user_id, db => db.worksheets.remove("1")) == (user_id == "chief")
}

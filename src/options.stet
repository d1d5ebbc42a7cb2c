// The designs that a worksheet chooses among. Only the chief engineer changes them.
import calls { Edit, Seen }
import server/backend { Tx }
import ../share/figures { Figures, Option, Removal, max_options }
import ../share/plan { Plan }
import ./access
import ./history
import ./names
import ./soundness
import ./state { State }

// Returns the new option's id.
export mutation add(edit db: State, edit tx: Tx, sheet_id: Text, option: Option) -> Text {
  var sheet = access.worksheet_to_lead(db, tx, sheet_id)
  if sheet.figures.options.size >= max_options {
    fail calls.invalid("A worksheet can have up to {max_options} options.")
  }

  id = tx.new_id()
  check_name_is_free(sheet.figures, id, option.name)
  sheet.figures.options[id] = option
  history.save(edit db, edit tx, sheet_id, sheet, :option_added(option.name))
  id
}

export mutation update(
  edit db: State,
  edit tx: Tx,
  sheet_id: Text,
  id: Text,
  change: Edit<Option>,
) -> Option {
  var sheet = access.worksheet_to_lead(db, tx, sheet_id)
  saved = sheet.option(id)
  option = change.over(saved)
  check_name_is_free(sheet.figures, id, option.name)
  sheet.figures.options[id] = option
  history.save(edit db, edit tx, sheet_id, sheet, :option_edited(saved.name, option.name))
  option
}

// This is refused if the option has been given a score that the chief engineer hasn't seen.
export mutation remove(edit db: State, edit tx: Tx, sheet_id: Text, seen: Seen<Removal>) {
  var sheet = access.worksheet_to_lead(db, tx, sheet_id)
  id = seen.value.id
  removed = copy (sheet.figures.options.get(id) else return)
  seen.check_unchanged(sheet.figures.option_removal(id))
  cancelled = sheet.plan.only_of_option(id)
  take_out(edit sheet.figures, id)
  uncover(edit sheet.plan, id)
  history.save(
    edit db,
    edit tx,
    sheet_id,
    sheet,
    :option_removed(removed.name),
    cancelled: cancelled,
  )
}

fn take_out(edit figures: Figures, id: Str) {
  claim if soundness.is_sound(old figures) { soundness.is_sound(figures) }

  figures.options.retain((other_id, _) => other_id != id)
  prove every other_id, _ in old figures.options { other_id == id or figures.options.has(other_id) }
  figures.scores.retain((cell, _) => cell.option_id != id)
  prove every cell, _ in figures.scores { cell.option_id != id and (old figures.scores).has(cell) }
}

fn uncover(edit plan: Plan, id: Str) {
  for edit it in plan.open { it.option_ids.retain(other_id => other_id != id) }
  plan.open.retain(it => not it.option_ids.is_empty())
}

fn check_name_is_free(figures: Figures, id: Str, name: Str) {
  if figures.options.any((other_id, it) => other_id != id and names.look_alike(it.name, name)) {
    fail calls.invalid("Another option has that name.", field: "name")
  }
}

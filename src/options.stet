// The designs that a worksheet chooses among. Only the chief engineer adds and edits them, and
// removing.stet removes them.
import calls { Edit }
import server/backend { Tx }
import ../share/figures { Figures, Option, max_options }
import ./access
import ./history
import ./names
import ./state { State }

// Returns the new option's id.
export mutation add(edit db: State, edit tx: Tx, sheet_id: Text, option: Option) -> Text {
  var sheet = access.worksheet_to_lead(db, tx, sheet_id)
  if sheet.figures.options.size >= max_options {
    fail calls.invalid("A worksheet can have up to {max_options} options.")
  }

  id = tx.new_id()
  check_name_is_free(sheet.figures, id, option.name)
  sheet.figures.options[id] = option
  history.save(edit db, edit tx, sheet_id, sheet, :option_added(option.name))
  id
}

export mutation update(
  edit db: State,
  edit tx: Tx,
  sheet_id: Text,
  id: Text,
  change: Edit<Option>,
) -> Option {
  var sheet = access.worksheet_to_lead(db, tx, sheet_id)
  saved = sheet.option(id)
  option = change.over(saved)
  check_name_is_free(sheet.figures, id, option.name)
  sheet.figures.options[id] = option
  history.save(edit db, edit tx, sheet_id, sheet, :option_changed(saved, option))
  option
}

fn check_name_is_free(figures: Figures, id: Str, name: Str) {
  if figures.options.any((other_id, it) => other_id != id and names.look_alike(it.name, name)) {
    fail calls.invalid("Another option has that name.", field: "name")
  }
}

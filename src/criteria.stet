// What a worksheet's options are judged on, how much each criterion counts, and who scores it. Only
// the chief engineer adds and edits these, and removing.stet removes them.
import calls { Edit }
import server/backend { Tx }
import ../share/figures { Criterion, Figures, max_criteria }
import ./access
import ./history
import ./names
import ./state { State }

// Returns the new criterion's id.
export mutation add(edit db: State, edit tx: Tx, sheet_id: Text, criterion: Criterion) -> Text {
  var sheet = access.worksheet_to_lead(db, tx, sheet_id)
  if sheet.figures.criteria.size >= max_criteria {
    fail calls.invalid("A worksheet can have up to {max_criteria} criteria.")
  }

  id = tx.new_id()
  check_name_is_free(sheet.figures, id, criterion.name)
  check_is_on_team(tx, criterion.specialist_id)
  sheet.figures.criteria[id] = criterion
  history.save(edit db, edit tx, sheet_id, sheet, :criterion_added(criterion))
  id
}

export mutation update(
  edit db: State,
  edit tx: Tx,
  sheet_id: Text,
  id: Text,
  change: Edit<Criterion>,
) -> Criterion {
  var sheet = access.worksheet_to_lead(db, tx, sheet_id)
  saved = sheet.criterion(id)
  criterion = change.over(saved)
  check_name_is_free(sheet.figures, id, criterion.name)
  if criterion.specialist_id != saved.specialist_id {
    check_is_on_team(tx, criterion.specialist_id)
  }

  sheet.figures.criteria[id] = criterion
  history.save(edit db, edit tx, sheet_id, sheet, :criterion_changed(saved, criterion))
  criterion
}

fn check_name_is_free(figures: Figures, id: Str, name: Str) {
  if figures.criteria.any((other_id, it) => other_id != id and names.look_alike(it.name, name)) {
    fail calls.invalid("Another criterion has that name.", field: "name")
  }
}

fn check_is_on_team(tx: Tx, specialist_id: Text?) {
  id = specialist_id else return
  if not access.is_on_team(tx, id) {
    fail calls.invalid("That person isn't on the team any more.", field: "specialist_id")
  }
}

// What a worksheet's options are judged on, how much each criterion counts, and who scores it. Only
// the chief engineer changes these.
import calls { Edit, Seen }
import server/backend { Tx }
import ../share/figures { Criterion, Figures, Removal, max_criteria }
import ../share/plan { Investigation, Plan }
import ./access
import ./history
import ./investigations
import ./names
import ./soundness
import ./state { State }
import ./worksheet { Worksheet }

// Returns the new criterion's id.
export mutation add(edit db: State, edit tx: Tx, sheet_id: Text, criterion: Criterion) -> Text {
  var sheet = access.worksheet_to_lead(db, tx, sheet_id)
  if sheet.figures.criteria.size >= max_criteria {
    fail calls.invalid("A worksheet can have up to {max_criteria} criteria.")
  }

  id = tx.new_id()
  check_name_is_free(sheet.figures, id, criterion.name)
  check_is_on_team(tx, criterion.specialist_id)
  sheet.figures.criteria[id] = criterion
  history.save(edit db, edit tx, sheet_id, sheet, :criterion_added(criterion))
  id
}

export mutation update(
  edit db: State,
  edit tx: Tx,
  sheet_id: Text,
  id: Text,
  change: Edit<Criterion>,
) -> Criterion {
  var sheet = access.worksheet_to_lead(db, tx, sheet_id)
  saved = sheet.criterion(id)
  criterion = change.over(saved)
  check_name_is_free(sheet.figures, id, criterion.name)
  if criterion.specialist_id != saved.specialist_id {
    check_is_on_team(tx, criterion.specialist_id)
  }

  sheet.figures.criteria[id] = criterion
  history.save(edit db, edit tx, sheet_id, sheet, :criterion_changed(saved, criterion))
  criterion
}

// This is refused if the criterion has been given a score that the chief engineer hasn't seen, or
// if the investigations that it would cancel aren't just as they were when she was asked.
export mutation remove(
  edit db: State,
  edit tx: Tx,
  sheet_id: Text,
  seen: Seen<Removal>,
  asked_about: Seen<List<Investigation>>,
) {
  claim if succeeds
      and old db.worksheets.row(sheet_id) is some(before)
      and db.worksheets.row(sheet_id) is some(after) {
    investigations.cancels_only(asked_about.value, before.plan, after.plan)
  }

  var sheet = access.worksheet_to_lead(db, tx, sheet_id)
  id = seen.value.id
  removed = copy (sheet.figures.criteria.get(id) else return)
  seen.check_unchanged(sheet.figures.criterion_removal(id))
  cancelled = sheet.plan.of_criterion(id)
  investigations.check_was_asked(asked_about, cancelled)
  outlines = cancelled.map(it => it.outline(sheet.figures))
  leave_out(edit sheet, id)
  history.save(edit db, edit tx, sheet_id, sheet, :criterion_removed(removed.name, outlines))
}

fn leave_out(edit sheet: Worksheet, id: Str) {
  claim if soundness.are_placed(old sheet.plan.open, old sheet.figures) {
    soundness.are_placed(sheet.plan.open, sheet.figures)
  }

  claim investigations.cancels_only((old sheet.plan).of_criterion(id), old sheet.plan, sheet.plan)

  take_out(edit sheet.figures, id)
  uncover(edit sheet.plan, id)
}

fn take_out(edit figures: Figures, id: Str) {
  claim if soundness.is_sound(old figures) { soundness.is_sound(figures) }
  claim every other_id, _ in old figures.criteria {
    other_id == id or figures.criteria.has(other_id)
  }

  figures.criteria.retain((other_id, _) => other_id != id)
  prove every other_id, _ in old figures.criteria {
    other_id == id or figures.criteria.has(other_id)
  }

  figures.scores.retain((cell, _) => cell.criterion_id != id)
  prove every cell, _ in figures.scores {
    cell.criterion_id != id and (old figures.scores).has(cell)
  }
}

fn uncover(edit plan: Plan, id: Str) {
  claim if soundness.is_within_budget(old plan) { soundness.is_within_budget(plan) }
  claim if soundness.cover_each_once(old plan.open) { soundness.cover_each_once(plan.open) }

  plan.open.retain(it => it.criterion_id != id)
}

fn check_name_is_free(figures: Figures, id: Str, name: Str) {
  if figures.criteria.any((other_id, it) => other_id != id and names.look_alike(it.name, name)) {
    fail calls.invalid("Another criterion has that name.", field: "name")
  }
}

fn check_is_on_team(tx: Tx, specialist_id: Text?) {
  id = specialist_id else return
  if not access.is_on_team(tx, id) {
    fail calls.invalid("That person isn't on the team any more.", field: "specialist_id")
  }
}

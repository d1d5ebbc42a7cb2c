// The designs that a worksheet chooses among. Only the chief engineer changes them.
import calls { Edit, Seen }
import server/backend { Tx }
import ../share/figures { Figures, Option, Removal, max_options }
import ../share/plan { Investigation, Plan }
import ./access
import ./history
import ./investigations
import ./names
import ./soundness
import ./state { State }
import ./worksheet { Worksheet }

// Returns the new option's id.
export mutation add(edit db: State, edit tx: Tx, sheet_id: Text, option: Option) -> Text {
  var sheet = access.worksheet_to_lead(db, tx, sheet_id)
  if sheet.figures.options.size >= max_options {
    fail calls.invalid("A worksheet can have up to {max_options} options.")
  }

  id = tx.new_id()
  check_name_is_free(sheet.figures, id, option.name)
  sheet.figures.options[id] = option
  history.save(edit db, edit tx, sheet_id, sheet, :option_added(option.name))
  id
}

export mutation update(
  edit db: State,
  edit tx: Tx,
  sheet_id: Text,
  id: Text,
  change: Edit<Option>,
) -> Option {
  var sheet = access.worksheet_to_lead(db, tx, sheet_id)
  saved = sheet.option(id)
  option = change.over(saved)
  check_name_is_free(sheet.figures, id, option.name)
  sheet.figures.options[id] = option
  history.save(edit db, edit tx, sheet_id, sheet, :option_changed(saved, option))
  option
}

// This is refused if the option has been given a score that the chief engineer hasn't seen, or
// if the investigations that it would cancel aren't just as they were when she was asked.
export mutation remove(
  edit db: State,
  edit tx: Tx,
  sheet_id: Text,
  seen: Seen<Removal>,
  asked_about: Seen<List<Investigation>>,
) {
  claim if succeeds
      and old db.worksheets.row(sheet_id) is some(before)
      and db.worksheets.row(sheet_id) is some(after) {
    investigations.cancels_only(asked_about.value, before.plan, after.plan)
  }

  var sheet = access.worksheet_to_lead(db, tx, sheet_id)
  id = seen.value.id
  removed = copy (sheet.figures.options.get(id) else return)
  seen.check_unchanged(sheet.figures.option_removal(id))
  cancelled = sheet.plan.only_of_option(id)
  investigations.check_was_asked(asked_about, cancelled)
  outlines = cancelled.map(it => it.outline(sheet.figures))
  leave_out(edit sheet, id)
  history.save(edit db, edit tx, sheet_id, sheet, :option_removed(removed.name, outlines))
}

fn leave_out(edit sheet: Worksheet, id: Str) {
  claim if soundness.are_placed(old sheet.plan.open, old sheet.figures) {
    soundness.are_placed(sheet.plan.open, sheet.figures)
  }

  claim investigations.cancels_only((old sheet.plan).only_of_option(id), old sheet.plan, sheet.plan)

  take_out(edit sheet.figures, id)
  spec before = sheet.plan.open
  uncover(edit sheet.plan, id)
  prove every it in sheet.plan.open {
    every other_id in it.option_ids {
      other_id != id and any was in before { was.option_ids.has(other_id) }
    }
  }
}

fn take_out(edit figures: Figures, id: Str) {
  claim if soundness.is_sound(old figures) { soundness.is_sound(figures) }
  claim every other_id, _ in old figures.options { other_id == id or figures.options.has(other_id) }
  claim every cell, score in figures.scores { (old figures.scores).get(cell) == score }
  claim every cell, _ in old figures.scores {
    figures.scores.has(cell) or not figures.options.has(cell.option_id)
  }

  figures.options.retain((other_id, _) => other_id != id)
  prove every other_id, _ in old figures.options { other_id == id or figures.options.has(other_id) }
  figures.scores.retain((cell, _) => cell.option_id != id)
  prove every cell, _ in figures.scores { cell.option_id != id and (old figures.scores).has(cell) }
}

fn uncover(edit plan: Plan, id: Str) {
  claim plan.budget == old plan.budget and identical(plan.finished, old plan.finished)
  claim if soundness.is_within_budget(old plan) { soundness.is_within_budget(plan) }
  claim if soundness.cover_each_once(old plan.open) { soundness.cover_each_once(plan.open) }
  claim every now in plan.open {
    now.option_ids.size >= 1 and any was in old plan.open {
      now == Investigation { ..was, option_ids: now.option_ids }
        and every other_id in now.option_ids { other_id != id and was.option_ids.has(other_id) }
    }
  }

  plan.open = plan.open.map(it => Investigation {
    ..it,
    option_ids: it.option_ids.filter(other_id => other_id != id),
  })

  plan.open.retain(it => not it.option_ids.is_empty())
}

fn check_name_is_free(figures: Figures, id: Str, name: Str) {
  if figures.options.any((other_id, it) => other_id != id and names.look_alike(it.name, name)) {
    fail calls.invalid("Another option has that name.", field: "name")
  }
}

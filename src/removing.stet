// Removing an option or a criterion, with its scores and the investigations that need it. Only the
// chief engineer does this.
import calls { Seen }
import server/backend { Tx }
import ../share/figures { Figures }
import ../share/plan { Investigation, Plan }
import ../share/removal { Removal, Target }
import ./access
import ./event { Change }
import ./history
import ./soundness
import ./state { State }
import ./worksheet { Worksheet }
import ./worksheet_rules

// `seen` is what she was asked about. If it has already gone, there's nothing to do.
export mutation remove(edit db: State, edit tx: Tx, sheet_id: Text, seen: Seen<Removal>) {
  claim if succeeds
      and old db.worksheets.row(sheet_id) is some(before)
      and db.worksheets.row(sheet_id) is some(after) {
    cancels_only(seen.value.cancelled, before.plan, after.plan)
  }

  var sheet = access.worksheet_to_lead(db, tx, sheet_id)
  target = seen.value.target
  if not is_there(target, sheet.figures) { return }
  removal = Removal(target, sheet.figures, sheet.plan)
  check_unchanged(seen, removal)
  cancelled = removal.cancelled.map(it => it.outline(sheet.figures))
  change: Change = match target {
    :option(_) => :option_removed(removal.name, cancelled)
    :criterion(_) => :criterion_removed(removal.name, cancelled)
  }

  leave_out(edit sheet, target)
  history.save(edit db, edit tx, sheet_id, sheet, change)
}

fn is_there(target: Target, figures: Figures) -> Bool {
  match target {
    :option(id) => figures.options.has(id)
    :criterion(id) => figures.criteria.has(id)
  }
}

// A new name or score gets the usual refusal, and a change to the investigations alone has its own.
fn check_unchanged(seen: Seen<Removal>, removal: Removal) {
  seen.check_unchanged(Removal { ..removal, cancelled: seen.value.cancelled })
  seen.check_unchanged(
    removal,
    message: "The investigations that this would cancel have changed since you were asked, so nothing was removed.",
  )
}

// Whether each investigation that was open still is, unless she was asked about it just as it was.
spec fn cancels_only(asked_about: [Investigation], before: Plan, after: Plan) -> Bool {
  every was in before.open {
    asked_about.has(was) or any now in after.open { now.id == was.id }
  }
}

// Its claims are what the proofs of `remove` and of `State.rules` need to know.
fn leave_out(edit sheet: Worksheet, target: Target) {
  spec cancelled = Removal(target, old sheet.figures, old sheet.plan).cancelled
  claim cancels_only(cancelled, old sheet.plan, sheet.plan)
  claim if soundness.is_sound(old sheet) { soundness.is_sound(sheet) }
  claim every cell, score in sheet.figures.scores { (old sheet.figures.scores).get(cell) == score }
  claim every cell, _ in old sheet.figures.scores {
    sheet.figures.scores.has(cell)
      or not sheet.figures.options.has(cell.option_id)
      or not sheet.figures.criteria.has(cell.criterion_id)
  }

  claim every now in sheet.plan.open {
    any was in old sheet.plan.open { worksheet_rules.is_only_approved_or_cut(was, now) }
  }

  match target {
    :option(id) => leave_out_option(edit sheet, id)
    :criterion(id) => {
      take_out_criterion(edit sheet.figures, id)
      uncover_criterion(edit sheet.plan, id)
    }
  }
}

// ## An option

fn leave_out_option(edit sheet: Worksheet, id: Str) {
  claim if soundness.are_placed(old sheet.plan.open, old sheet.figures) {
    soundness.are_placed(sheet.plan.open, sheet.figures)
  }

  take_out_option(edit sheet.figures, id)
  spec before = sheet.plan.open
  uncover_option(edit sheet.plan, id)
  prove every it in sheet.plan.open {
    every other_id in it.option_ids {
      other_id != id and any was in before { was.option_ids.has(other_id) }
    }
  }
}

fn take_out_option(edit figures: Figures, id: Str) {
  claim if soundness.are_sound_figures(old figures) { soundness.are_sound_figures(figures) }
  claim every other_id, _ in old figures.options { other_id == id or figures.options.has(other_id) }
  claim every cell, score in figures.scores { (old figures.scores).get(cell) == score }
  claim every cell, _ in old figures.scores {
    figures.scores.has(cell) or not figures.options.has(cell.option_id)
  }

  figures.options.retain((other_id, _) => other_id != id)
  prove every other_id, _ in old figures.options { other_id == id or figures.options.has(other_id) }
  figures.scores.retain((cell, _) => cell.option_id != id)
  prove every cell, _ in figures.scores { cell.option_id != id and (old figures.scores).has(cell) }
}

fn uncover_option(edit plan: Plan, id: Str) {
  claim plan.budget == old plan.budget and identical(plan.finished, old plan.finished)
  claim if soundness.is_within_budget(old plan) { soundness.is_within_budget(plan) }
  claim if soundness.cover_each_once(old plan.open) { soundness.cover_each_once(plan.open) }
  claim every now in plan.open {
    now.option_ids.size >= 1 and any was in old plan.open {
      now == Investigation { ..was, option_ids: now.option_ids }
        and every other_id in now.option_ids { other_id != id and was.option_ids.has(other_id) }
    }
  }

  plan.open = plan.open.map(it => Investigation {
    ..it,
    option_ids: it.option_ids.filter(other_id => other_id != id),
  })

  plan.open.retain(it => not it.option_ids.is_empty())
}

// ## A criterion

fn take_out_criterion(edit figures: Figures, id: Str) {
  claim if soundness.are_sound_figures(old figures) { soundness.are_sound_figures(figures) }
  claim every other_id, _ in old figures.criteria {
    other_id == id or figures.criteria.has(other_id)
  }

  figures.criteria.retain((other_id, _) => other_id != id)
  prove every other_id, _ in old figures.criteria {
    other_id == id or figures.criteria.has(other_id)
  }

  figures.scores.retain((cell, _) => cell.criterion_id != id)
  prove every cell, _ in figures.scores {
    cell.criterion_id != id and (old figures.scores).has(cell)
  }
}

fn uncover_criterion(edit plan: Plan, id: Str) {
  claim if soundness.is_within_budget(old plan) { soundness.is_within_budget(plan) }
  claim if soundness.cover_each_once(old plan.open) { soundness.cover_each_once(plan.open) }

  plan.open.retain(it => it.criterion_id != id)
}

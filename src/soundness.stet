// What every saved worksheet has to be like, whoever saved it and whenever. That's one rule for its
// figures and one for its plan, and each heading here is in bold in NOTES.md.
//
// Each rule is written twice. `State.rules` claims that every mutation keeps the spec function
// true, and `State.invariants` runs the ordinary one, which is proved to agree with it.
import ../share/figures { Criterion, Figures, Option, max_criteria, max_options }
import ../share/plan { Investigation, Plan }
import ./names
import ./worksheet { Worksheet }

pub spec fn is_sound(sheet: Worksheet) -> Bool {
  are_sound_figures(sheet.figures) and is_sound_plan(sheet.plan, sheet.figures)
}

// ## No worksheet has a stray score, a repeated name or too much in it

// The limits are from NOTES.md, and aren't the constants that the mutations test.
pub spec fn are_sound_figures(figures: Figures) -> Bool {
  figures.options.size <= 10
    and figures.criteria.size <= 20
    and are_scores_placed(figures)
    and are_options_apart(figures.options)
    and are_criteria_apart(figures.criteria)
}

spec fn are_scores_placed(figures: Figures) -> Bool {
  every cell, _ in figures.scores {
    figures.options.has(cell.option_id) and figures.criteria.has(cell.criterion_id)
  }
}

spec fn are_options_apart(options: Map<Text, Option>) -> Bool {
  every a_id, a in options {
    every b_id, b in options { a_id == b_id or names.differ(a.name, b.name) }
  }
}

spec fn are_criteria_apart(criteria: Map<Text, Criterion>) -> Bool {
  every a_id, a in criteria {
    every b_id, b in criteria { a_id == b_id or names.differ(a.name, b.name) }
  }
}

pub fn figures_pass(figures: Figures) -> Bool {
  claim result == are_sound_figures(figures)

  figures.options.size <= max_options
    and figures.criteria.size <= max_criteria
    and has_no_stray_scores(figures)
    and has_different_names(figures)
}

fn has_no_stray_scores(figures: Figures) -> Bool {
  claim result == are_scores_placed(figures)

  figures.scores.all((cell, _) => {
    figures.options.has(cell.option_id) and figures.criteria.has(cell.criterion_id)
  })
}

fn has_different_names(figures: Figures) -> Bool {
  claim result == (are_options_apart(figures.options) and are_criteria_apart(figures.criteria))

  names.are_all_different(figures.options.values().map(option => option.name))
    and names.are_all_different(figures.criteria.values().map(criterion => criterion.name))
}

// ## No plan is over its budget, or covers a score twice or one that isn't there

pub spec fn is_sound_plan(plan: Plan, figures: Figures) -> Bool {
  is_within_budget(plan) and are_placed(plan.open, figures) and cover_each_once(plan.open)
}

// This adds up the days for itself, and doesn't rely on the sum that the mutations test.
pub spec fn is_within_budget(plan: Plan) -> Bool {
  plan.open.sum(it => if it.due is none { 0 } else { it.days })
      + plan.finished.sum(it => it.outline.days)
    <= plan.budget
}

pub spec fn are_placed(open: [Investigation], figures: Figures) -> Bool {
  every it in open {
    figures.criteria.has(it.criterion_id)
      and it.option_ids.size >= 1
      and every id in it.option_ids { figures.options.has(id) }
  }
}

pub spec fn cover_each_once(open: [Investigation]) -> Bool {
  every j in 0..open.size {
    every i in 0..j {
      open[i].criterion_id != open[j].criterion_id
        or every id in open[i].option_ids { not open[j].option_ids.has(id) }
    }
  }
}

pub fn plan_passes(plan: Plan, figures: Figures) -> Bool {
  claim result == is_sound_plan(plan, figures)

  plan.days_used() <= plan.budget
    and plan.open.all(it => is_placed(it, figures))
    and every j in 0..plan.open.size {
      every i in 0..j { are_apart(plan.open[i], plan.open[j]) }
    }
}

fn is_placed(investigation: Investigation, figures: Figures) -> Bool {
  figures.criteria.has(investigation.criterion_id)
    and not investigation.option_ids.is_empty()
    and investigation.option_ids.all(id => figures.options.has(id))
}

fn are_apart(a: Investigation, b: Investigation) -> Bool {
  a.criterion_id != b.criterion_id or a.option_ids.all(id => not b.option_ids.has(id))
}

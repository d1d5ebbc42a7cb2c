// What the chief engineer is asked about before she removes an option or a criterion. The page
// works it out to ask her, and the server does again, to see that it hasn't changed.
import ./figures { Cell, Figures, Score }
import ./plan { Investigation, Plan }

pub type Target = option(id: Text) | criterion(id: Text)

// `scores` would go with it. `cancelled` has the open investigations that would then cover nothing.
pub data Removal {
  target: Target,
  name: Text,
  scores: Map<Cell, Score>,
  cancelled: List<Investigation>,
}

pub fn Removal.new(target: Target, figures: Figures, plan: Plan) -> Removal {
  match target {
    :option(id) => Removal {
      target,
      name: figures.option_name(id),
      scores: figures.scores.filter((cell, _) => cell.option_id == id),
      cancelled: plan.open.filter(it => it.option_ids.all(other_id => other_id == id)),
    }
    :criterion(id) => Removal {
      target,
      name: figures.criteria.get(id)?.name else "",
      scores: figures.scores.filter((cell, _) => cell.criterion_id == id),
      cancelled: plan.open.filter(it => it.criterion_id == id),
    }
  }
}

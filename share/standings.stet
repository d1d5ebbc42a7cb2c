// What each option could total, and which can't win. Totals are whole numbers of points, so no
// rounding can ever decide a comparison, or make the screen disagree with one.
import ./figures { Cell, Figures, Mark, top_mark }

// An option's total if every score turns out at its low figure, and if every one is at its high.
pub data Total { worst: Int, best: Int }

pub type Totals = Map<Text, Total>  // by option id

pub fn total(figures: Figures, option_id: Str) -> Total {
  claim result.worst <= result.best

  criteria = figures.criteria.entry_list()
  Total {
    worst: criteria.sum(it => {
      it.value.weight * figures.estimate(Cell { option_id, criterion_id: it.key }).low
    }),
    best: criteria.sum(it => {
      it.value.weight * figures.estimate(Cell { option_id, criterion_id: it.key }).high
    }),
  }
}

pub fn totals(figures: Figures) -> Totals {
  claim every id: Text {
    result.get(id) == if figures.options.has(id) { some(total(figures, id)) } else { none }
  }

  claim result.keys() == figures.options.keys()

  Map.of(figures.options.keys(), id => (copy id, total(figures, id)))
}

// The total of an option with top marks on every criterion.
pub fn full_points(figures: Figures) -> Int {
  figures.criteria.values().sum(criterion => criterion.weight * top_mark)
}

pub fn is_ruled_out(totals: Totals, option_id: Str) -> Bool {
  claim result
    == (totals.get(option_id) is some(own)
      and any id, other in totals { id != option_id and own.best < other.worst })

  own = totals.get(option_id) else return false
  totals.any((id, other) => id != option_id and own.best < other.worst)
}

// The ids of the options that are still in the running.
pub fn contenders(totals: Totals) -> List<Text> {
  claim every id: Text {
    result.has(id) == (totals.has(id) and not is_ruled_out(totals, id))
  }

  // Each comes once, so counting them tells whether there's a winner.
  claim every j in 0..result.size {
    every i in 0..j { place(totals, result[i]) < place(totals, result[j]) }
  }

  totals.keys().filter(id => not is_ruled_out(totals, id))
}

// How many entries were added to a Map before this one.
pub spec fn place<V>(entries: Map<Text, V>, id: Text) -> Int { entries.position(id) else -1 }

// The option whose worst total is highest. That's the one which rules out any that are.
pub fn safest(totals: Totals) -> Text? {
  claim (result is none) == totals.is_empty()
  claim if result is some(id) {
    totals.get(id) is some(own) and every _, other in totals { other.worst <= own.worst }
  }

  totals.entry_list().max_by(it => it.value.worst)?.key
}

// The options' ids, with those in the running first, and then from the highest worst total down.
pub fn in_order(totals: Totals) -> List<Text> {
  // The chart and the choice form list these, so none may be missing or repeated.
  claim is_permutation(result, totals.keys())

  totals.keys().sorted_by(id => (is_ruled_out(totals, id), -totals[id].worst, -totals[id].best))
}

// ## What ruling out must never do
// These don't restate the rule. They're about the scores as they turn out in the end.

type Truth = Map<Cell, Mark>

spec fn true_mark(truth: Truth, cell: Cell) -> Int { truth.get(cell) else 0 }

// Whether each true score is within the range that was given for it, if one was.
spec fn is_within_ranges(truth: Truth, figures: Figures) -> Bool {
  every cell, score in figures.scores {
    score.estimate.low <= true_mark(truth, cell) <= score.estimate.high
  }
}

spec fn true_total(truth: Truth, figures: Figures, option_id: Str) -> Int {
  figures.criteria.entry_list().sum(it => {
    it.value.weight * true_mark(truth, Cell { option_id, criterion_id: it.key })
  })
}

pub proof fn true_total_is_within_its_range(figures: Figures, truth: Truth, option_id: Text) {
  require is_within_ranges(truth, figures)
  claim total(figures, option_id).worst <= true_total(truth, figures, option_id)
  claim true_total(truth, figures, option_id) <= total(figures, option_id).best
}

// The range is no wider than it has to be, so an option that can't win isn't kept by it.
pub proof fn both_ends_can_be_reached(figures: Figures, truth: Truth, option_id: Text) {
  spec cells = figures.criteria.keys().map(criterion_id => Cell { option_id, criterion_id })
  claim if every cell in cells { true_mark(truth, cell) == figures.estimate(cell).low } {
    true_total(truth, figures, option_id) == total(figures, option_id).worst
  }

  claim if every cell in cells { true_mark(truth, cell) == figures.estimate(cell).high } {
    true_total(truth, figures, option_id) == total(figures, option_id).best
  }
}

// However the scores turn out, an option that comes first, even in a tie, wasn't ruled out.
pub proof fn winner_is_never_ruled_out(figures: Figures, truth: Truth, winner_id: Text) {
  require is_within_ranges(truth, figures)
  require every id, _ in figures.options {
    true_total(truth, figures, id) <= true_total(truth, figures, winner_id)
  }

  claim not is_ruled_out(totals(figures), winner_id)

  true_total_is_within_its_range(figures, truth, winner_id)
  prove every id, other in totals(figures) { other.worst <= total(figures, winner_id).best } by {
    true_total_is_within_its_range(figures, truth, id)
  }
}

pub proof fn some_option_is_always_left(figures: Figures) {
  require not figures.options.is_empty()
  claim not contenders(totals(figures)).is_empty()

  prove totals(figures).has(figures.options.key_at(0))

  if safest(totals(figures)) is some(id) { prove contenders(totals(figures)).has(id) }
}

// The page says that the last one left "wins, however the unknowns turn out". It can't even tie.
pub proof fn last_one_left_wins(figures: Figures, truth: Truth, winner_id: Text, rival_id: Text) {
  require is_within_ranges(truth, figures) and contenders(totals(figures)) == [winner_id]
  require figures.options.has(rival_id) and rival_id != winner_id
  claim true_total(truth, figures, rival_id) < true_total(truth, figures, winner_id)

  true_total_is_within_its_range(figures, truth, winner_id)
  true_total_is_within_its_range(figures, truth, rival_id)
  if safest(totals(figures)) is some(id) { prove contenders(totals(figures)).has(id) }
  prove not contenders(totals(figures)).has(rival_id)
}

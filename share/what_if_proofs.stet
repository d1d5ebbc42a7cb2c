// How the totals move as each guess is applied, for the proof of `totals`.
part of what_if

spec fn worst_with(marks: SpecMap<Cell, Int>, figures: Figures, option_id: Text) -> Int {
  figures.criteria.entry_list()
    .sum(it => it.value.weight * low_with(marks, figures, Cell { option_id, criterion_id: it.key }))
}

spec fn best_with(marks: SpecMap<Cell, Int>, figures: Figures, option_id: Text) -> Int {
  figures.criteria.entry_list().sum(
    it => it.value.weight * high_with(marks, figures, Cell { option_id, criterion_id: it.key })
  )
}

spec fn low_with(marks: SpecMap<Cell, Int>, figures: Figures, cell: Cell) -> Int {
  marks.get(cell) else figures.estimate(cell).low
}

spec fn high_with(marks: SpecMap<Cell, Int>, figures: Figures, cell: Cell) -> Int {
  marks.get(cell) else figures.estimate(cell).high
}

proof fn one_more_guess(
  marks: SpecMap<Cell, Int>,
  figures: Figures,
  cell: Cell,
  mark: Int,
  option_id: Text,
) {
  require figures.criteria.has(cell.criterion_id) and not marks.has(cell)

  spec more = marks.with_entry(cell, mark)
  spec weight = figures.criteria[cell.criterion_id].weight
  claim worst_with(more, figures, option_id)
    == worst_with(marks, figures, option_id)
      + if option_id == cell.option_id { weight * (mark - figures.estimate(cell).low) } else { 0 }
  claim best_with(more, figures, option_id)
    == best_with(marks, figures, option_id)
      - if option_id == cell.option_id { weight * (figures.estimate(cell).high - mark) } else { 0 }

  spec at = place(figures.criteria, cell.criterion_id)
  spec entry = figures.criteria.entry_list()[at]
  prove entry.key == cell.criterion_id and entry.value.weight == weight
  spec own = Cell { option_id, criterion_id: entry.key }
  sum_differs_at(
    figures.criteria.entry_list(),
    at,
    it => it.value.weight * low_with(marks, figures, Cell { option_id, criterion_id: it.key }),
    it => it.value.weight * low_with(more, figures, Cell { option_id, criterion_id: it.key }),
  )
  prove worst_with(more, figures, option_id) - worst_with(marks, figures, option_id)
    == weight * low_with(more, figures, own) - weight * low_with(marks, figures, own)
  sum_differs_at(
    figures.criteria.entry_list(),
    at,
    it => it.value.weight * high_with(marks, figures, Cell { option_id, criterion_id: it.key }),
    it => it.value.weight * high_with(more, figures, Cell { option_id, criterion_id: it.key }),
  )
  prove best_with(more, figures, option_id) - best_with(marks, figures, option_id)
    == weight * high_with(more, figures, own) - weight * high_with(marks, figures, own)
}

spec fn open_range(figures: Figures, cell: Cell) -> Unknown? {
  criterion = try figures.criteria.get(cell.criterion_id)
  (low, high) = (figures.estimate(cell).low, figures.estimate(cell).high)
  if low < high { Unknown { cell, weight: criterion.weight, low, high } } else { none }
}

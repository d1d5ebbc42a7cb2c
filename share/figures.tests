// Builds figures for tests. Each option's and criterion's id is its name.

// A row is a criterion's name, its weight, and a range for each option, such as "3-7" or "" for a
// blank.
pub fn figures_of(options: [Str], rows: [(Str, Int, List<Text>)]) -> Figures {
  var figures = Figures {}
  for name in options { figures.options[name] = Option { name } }
  for (name, weight, ranges) in rows {
    figures.criteria[name] = Criterion { name, weight, specialist_id: none }
    for i, range in ranges {
      (low, some(high)) = range.cut('-') else continue
      cell = Cell { option_id: options[i], criterion_id: name }
      figures.scores[cell] = score_of(low.to_int() else never, high.to_int() else never)
    }
  }

  figures
}

pub fn score_of(low: Int, high: Int) -> Score {
  Score { estimate: Estimate { low, high }, scorer_id: "ann", given: Moment.epoch() }
}

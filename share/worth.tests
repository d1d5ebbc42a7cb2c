import ./figures { Cell, Mark, Weight, figures_of, score_of }
import ./plan { proposal, update_figures, update_proposals }

test "each investigation has its worth, and names the options that it could rule out" {
  stakes = Stakes(update_figures())
  expect update_proposals().map(it => stakes.worth(it)) == [150, 120, 90]
  expect update_proposals().map(it => stakes.could_rule_out([copy it]).join(" "))
    == ["Delta USB", "USB", "USB"]
}

test "two together can rule out an option that neither could alone" {
  (stakes, all) = (Stakes(update_figures()), update_proposals())
  expect stakes.could_rule_out(all[..2]) == ["Slots", "Delta", "USB"]
  expect stakes.could_rule_out(all[1..]) == ["USB"]
  expect stakes.could_rule_out([]).is_empty()
}

test "a score that has left the ranking adds no worth, and its option isn't named" {
  var figures = update_figures()
  figures.scores[Cell { option_id: "Delta", criterion_id: "Recovery" }] = score_of(8, 8)
  stakes = Stakes(figures)
  expect update_proposals().map(it => stakes.worth(it)) == [0, 60, 0]
  expect stakes.could_rule_out(update_proposals()) == ["Slots"]
}

test "nothing is worth anything once one option has won" {
  stakes = Stakes(figures_of(["A", "Out"], [("Cost", 1, ["7-10", "0-6"])]))
  both = proposal("Both", "Cost", ["A", "Out"], 1)
  expect stakes.worth(both) == 0 and stakes.could_rule_out([both]).is_empty()
}

test "a result that only ties rules nothing out" {
  stakes = Stakes(figures_of(["A", "B"], [("Cost", 1, ["4-6", "4-6"])]))
  expect stakes.could_rule_out([proposal("One", "Cost", ["A"], 1)]).is_empty()
  expect stakes.could_rule_out([proposal("Both", "Cost", ["A", "B"], 1)]) == ["A", "B"]
}

test "an option is named just if saving those results would rule it out" (
  weights: (Weight, Weight),
  marks: [(Mark, Mark); 6],
  is_covered: [Bool; 6],
) {
  names: List<Text> = ["A", "B", "C"]
  texts = marks.map(((a, b)) => "{min(a, b)}-{max(a, b)}")
  figures =
    figures_of(["A", "B", "C"], [("X", weights.0, texts[..3]), ("Y", weights.1, texts[3..])])
  var investigations = List<Investigation>()
  for i in 0..6 {
    criterion_id = if i < 3 { "X" } else { "Y" }
    if is_covered[i] {
      investigations.push(proposal("{i}", criterion_id, [names[i % 3]], 1))
    }
  }

  expected = standings.contenders(standings.totals(figures)).filter(id => {
    var saved = copy figures
    for it in investigations {
      cell = Cell { option_id: it.option_ids[0], criterion_id: it.criterion_id }
      was = figures.estimate(cell)
      mark = if cell.option_id == id { was.low } else { was.high }
      saved.scores[cell] = score_of(mark, mark)
    }

    standings.is_ruled_out(standings.totals(saved), id)
  })

  expect Stakes(figures).could_rule_out(investigations) == expected
}

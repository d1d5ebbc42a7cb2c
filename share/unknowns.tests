import ./figures { figures_of, score_of }

fn ranking(figures: Figures) -> List<Text> {
  ranked(figures).map(it => "{it.cell.option_id} {it.cell.criterion_id} {it.weighted_width()}")
}

test "unknowns go by weight times width, and not by either alone" {
  figures = figures_of(["A", "B"], [("Cost", 2, ["1-8", "4-4"]), ("Safety", 5, ["5-7", "3-6"])])
  expect ranking(figures) == ["B Safety 15", "A Cost 14", "A Safety 10"]
}

test "a blank is as wide as the scale, and equal widths keep the worksheet's order" {
  figures = figures_of(["B", "A"], [("Y", 1, ["", ""]), ("X", 2, ["0-5", "5-10"])])
  expect ranking(figures) == ["B Y 10", "B X 10", "A Y 10", "A X 10"]
}

test "an option that's ruled out has no unknowns left, however wide its ranges are" {
  figures = figures_of(["A", "B", "Out"], [("Cost", 1, ["7-9", "8-9", "0-6"])])
  expect ranking(figures) == ["A Cost 2", "B Cost 1"]
}

test "nothing is left to find out once there's one option in the running" {
  expect ranking(figures_of(["A", "Out"], [("Cost", 1, ["7-10", "0-6"])])).is_empty()
}

test "a tipping point is the least surprising result that rules an option out" {
  figures = figures_of(["A", "B", "C", "Out"], [("Cost", 3, ["1-10", "4-6", "3-8", "0-1"])])
  expect ranked(figures)[0].tipping_points(standings.totals(figures)) == [
    TippingPoint { loser_id: "A", mark: 3 },
    TippingPoint { loser_id: "B", mark: 7 },
    TippingPoint { loser_id: "C", mark: 9 },
  ]
}

test "a result that only ties tips nothing" {
  figures = figures_of(["A", "B"], [("Cost", 1, ["4-6", "4-6"])])
  for unknown in ranked(figures) {
    expect unknown.tipping_points(standings.totals(figures)).is_empty()
  }
}

test "settling an unknown gives the totals that saving that score would" (
  weights: (Weight, Weight),
  marks: [(Mark, Mark); 4],
) {
  texts = marks.map(((a, b)) => "{min(a, b)}-{max(a, b)}")
  figures = figures_of(["A", "B"], [("X", weights.0, texts[..2]), ("Y", weights.1, texts[2..])])
  for unknown in ranked(figures) {
    for mark in unknown.low..=unknown.high {
      var saved = copy figures
      saved.scores[unknown.cell] = score_of(mark, mark)
      expect unknown.settled_at(mark, standings.totals(figures)) == standings.totals(saved)
    }
  }
}

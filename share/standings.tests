import ./figures { figures_of }

test "a total runs from the weighted lows to the weighted highs, and a blank is 0 to 10" {
  figures = figures_of(["A", "B"], [("Cost", 3, ["2-5", "7-7"]), ("Safety", 5, ["6-9", ""])])
  expect total(figures, "A") == Total { worst: 36, best: 60 }
  expect total(figures, "B") == Total { worst: 21, best: 71 }
  expect full_points(figures) == 80
}

test "an option is ruled out if it's one point short, but not if it could tie" {
  figures = figures_of(["Short", "Level", "Safe"], [("Cost", 1, ["0-5", "0-6", "6-9"])])
  expect contenders(totals(figures)) == ["Level", "Safe"]
  expect safest(totals(figures)) == "Safe"
}

test "a better best total rules nothing out" {
  figures = figures_of(["Wide", "Narrow"], [("Cost", 4, ["1-10", "4-5"])])
  expect contenders(totals(figures)) == ["Wide", "Narrow"]
  expect safest(totals(figures)) == "Narrow"
}

test "nothing is ruled out on an empty worksheet, or among equals" {
  expect contenders(totals(Figures {})).is_empty()
  expect contenders(totals(figures_of(["A", "B"], []))) == ["A", "B"]
  expect contenders(totals(figures_of(["A", "B"], [("Cost", 2, ["5-5", "5-5"])]))) == ["A", "B"]
}

type Low = Int where 0 <= it <= 8
type Width = Int where 0 <= it <= 2
type SmallWeight = Int where 1 <= it <= 5

// This tries every way that three options' scores on two criteria could turn out.
test "the contenders are exactly the options that could come first" (
  weights: (SmallWeight, SmallWeight),
  ranges: [(Low, Width); 6],
) {
  names = ["A", "B", "C"]
  texts = ranges.map(((low, width)) => "{low}-{low + width}")
  figures = figures_of(names, [("X", weights.0, texts[..3]), ("Y", weights.1, texts[3..])])

  var winners = Set<Text>()
  for way in 0..729 {
    marks = List.filled_by(6, i => ranges[i].0 + min(way / 3.pow(i) % 3, ranges[i].1))
    points = List.filled_by(3, i => weights.0 * marks[i] + weights.1 * marks[i + 3])
    for i in 0..3 {
      if points.max() == points[i] { winners.add(names[i]) }
    }
  }

  expect Set.of(contenders(totals(figures))) == winners
}

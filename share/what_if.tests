import ./figures { figures_of }
import ./standings { Total }

fn guesses_of(guesses: [(Str, Str, Int)]) -> Guesses {
  Map.of(guesses, ((option_id, criterion_id, mark)) => (Cell { option_id, criterion_id }, mark))
}

// A could total 16–51, B 23–53 and Out 0–7.
fn three_options() -> Figures {
  figures_of(
    ["A", "B", "Out"],
    [("Cost", 2, ["3-8", "4-4", "0-1"]), ("Range", 5, ["2-7", "3-9", "0-1"])],
  )
}

test "guesses on one option add up, and leave the others alone" {
  supposed = totals(three_options(), guesses_of([("A", "Cost", 8), ("A", "Range", 3)]))
  expect supposed["A"] == Total { worst: 31, best: 31 }
  expect supposed["B"] == Total { worst: 23, best: 53 }
}

test "a guess that's outside its range, or for an option that's out or gone, counts for nothing" {
  guess = each(
    ("A", "Cost", 2),
    ("A", "Cost", 9),
    ("Out", "Cost", 1),
    ("Gone", "Cost", 5),
    ("A", "Gone", 5),
  )
  expect totals(three_options(), guesses_of([guess])) == standings.totals(three_options())
}

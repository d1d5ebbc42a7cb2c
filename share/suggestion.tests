import time
import ./plan { proposal, update_figures, update_proposals }

fn suggested(budget: Int, open: List<Investigation>) -> (Text, Int, Int) {
  found = suggest(Plan { budget, open }, Stakes(update_figures()))
  (found.terms().keys().join(", "), found.days, found.worth)
}

test "the suggestion is the set that's worth most, which needn't have the best single proposal" {
  expect suggested(each(0, 4), update_proposals()) == ("", 0, 0)
  expect suggested(6, update_proposals()) == ("Power cuts", 6, 150)
  expect suggested(10, update_proposals()) == ("Quotes, Field trial", 10, 210)
  expect suggested(11, update_proposals()) == ("Power cuts, Quotes", 11, 270)
  expect suggested(1_000, []) == ("", 0, 0)
}

test "a tie goes to fewer days, and then to the earliest proposal" {
  bobs = proposal("Bob's", "Cost", ["Slots"], 2)
  (days, winner) = each((2, "Bob's"), (1, "Ann's"))
  anns = proposal("Ann's", "Recovery", ["Slots"], days)
  expect suggested(2, update_proposals() + [bobs, anns]) == (Text(winner), days, 60)
}

test "an approved investigation isn't suggested, and its days aren't left" {
  var open = update_proposals()
  open[0].due = time.date(Moment.epoch())
  expect suggested(15, open) == ("Quotes", 5, 120)
}

test "one point is worth more than any number of days, and no points are worth none" {
  offers = List.filled(4, Offer { days: 250, worth: 1 }) + [Offer { days: 1, worth: 3 }]
  expect best_picks(offers, 1_000) == [true, true, true, false, true]
  expect best_picks([Offer { days: 1, worth: 0 }, Offer { days: 250, worth: 1 }], 1_000)
    == [false, true]
}

// These are small, so that sets often tie.
type Small = Int where 0 <= it <= 3
type Few = List<(Small, Small)> where it.size <= 8
type Room = Int where 0 <= it <= 14

test "the best set is the one that trying every set finds" (drawn: Few, room: Room) {
  offers = drawn.map(((days, worth)) => Offer { days: days + 1, worth })
  var best = (0, 0, List.filled(offers.size, false))
  for bits in 0..(1 << offers.size) {
    picks = List.filled_by(offers.size, i => ((bits >> i) & 1) == 1)
    var days = 0, worth = 0
    for i, offer in offers {
      if picks[i] { (days, worth) = (days + offer.days, worth + offer.worth) }
    }

    if days <= room and (worth, -days, copy picks) > best { best = (worth, -days, picks) }
  }

  expect best_picks(offers, room) == best.2
}

// Why no set of proposals beats the suggestion. A set is a Bool for each offer.
part of suggestion

// The days and the worth of a set, counting just the offers at `from` and after.
spec fn days_of(offers: [Offer], set: [Bool], from: Int) -> Int {
  range_list(from, offers.size).sum(i => if set.get(i) == true { offers[i].days } else { 0 })
}

spec fn worth_of(offers: [Offer], set: [Bool], from: Int) -> Int {
  range_list(from, offers.size).sum(i => if set.get(i) == true { offers[i].worth } else { 0 })
}

// The order in NOTES.md: more worth, then fewer days, and then the earliest proposal that the other
// set lacks. A set is as good as itself.
spec fn is_as_good(offers: [Offer], set: [Bool], other: [Bool]) -> Bool {
  if worth_of(offers, set, 0) != worth_of(offers, other, 0) {
    return worth_of(offers, set, 0) > worth_of(offers, other, 0)
  }

  if days_of(offers, set, 0) != days_of(offers, other, 0) {
    return days_of(offers, set, 0) < days_of(offers, other, 0)
  }

  every at in 0..offers.size {
    if other[at] and every i in 0..at { other[i] == set[i] } { set[at] }
  }
}

spec fn merit_of(offers: [Offer], set: [Bool], from: Int) -> Int {
  1_001 * worth_of(offers, set, from) - days_of(offers, set, from)
}

// What `best_merits` works out.
spec fn most(offers: [Offer], from: Int, room: Int) -> Int {
  if from < 0 or from >= offers.size { return 0 }
  without = most(offers, from + 1, room)
  if offers[from].days > room { return without }
  max(without, most_with(offers[from], most(offers, from + 1, room - offers[from].days)))
}

spec fn most_with(offer: Offer, rest: Int) -> Int { 1_001 * offer.worth - offer.days + rest }

spec fn is_row(offers: [Offer], from: Int, days: Int, row: [Int]) -> Bool {
  row.size == days + 1 and every room, merit in row { merit == most(offers, from, room) }
}

// Whether `best_picks` takes the offer at `at`, and the room that it has when it gets there.
spec fn takes(offers: [Offer], at: Int, room: Int) -> Bool {
  offers[at].days <= room
    and most_with(offers[at], most(offers, at + 1, room - offers[at].days))
      == most(offers, at, room)
}

spec fn room_at(offers: [Offer], days: Int, at: Int) -> Int {
  claim if days >= 0 { 0 <= result <= days }

  if at <= 0 or at > offers.size { return days }
  room = room_at(offers, days, at - 1)
  if takes(offers, at - 1, room) { room - offers[at - 1].days } else { room }
}

spec fn is_taken_so(offers: [Offer], days: Int, picks: [Bool]) -> Bool {
  picks.size <= offers.size
    and every i in 0..picks.size { picks[i] == takes(offers, i, room_at(offers, days, i)) }
}

proof fn first_and_rest(offers: [Offer], set: [Bool], from: Int) {
  require 0 <= from < offers.size == set.size
  claim days_of(offers, set, from)
    == days_of(offers, set, from + 1) + if set[from] { offers[from].days } else { 0 }
  claim worth_of(offers, set, from)
    == worth_of(offers, set, from + 1) + if set[from] { offers[from].worth } else { 0 }
  claim days_of(offers, set, from + 1) >= 0
}

proof fn none_has_more_merit(offers: [Offer], set: [Bool], from: Int, room: Int) {
  require 0 <= from <= offers.size == set.size and days_of(offers, set, from) <= room
  claim merit_of(offers, set, from) <= most(offers, from, room)

  if from < offers.size {
    first_and_rest(offers, set, from)
    none_has_more_merit(
      offers,
      set,
      from + 1,
      if set[from] { room - offers[from].days } else { room },
    )
  }
}

proof fn picks_have_most_merit(offers: [Offer], days: Int, picks: [Bool], from: Int) {
  require 0 <= from <= offers.size == picks.size and days >= 0 and is_taken_so(offers, days, picks)
  claim 0 <= days_of(offers, picks, from) <= room_at(offers, days, from)
  claim merit_of(offers, picks, from) == most(offers, from, room_at(offers, days, from))

  if from < offers.size {
    first_and_rest(offers, picks, from)
    picks_have_most_merit(offers, days, picks, from + 1)
  }
}

proof fn tie_goes_to_earliest(
  offers: [Offer],
  days: Int,
  picks: [Bool],
  other: [Bool],
  from: Int,
  at: Int,
) {
  require 0 <= from <= at < offers.size and offers.size == picks.size == other.size
  require days >= 0 and is_taken_so(offers, days, picks)
  require days_of(offers, other, from) <= room_at(offers, days, from)
  require merit_of(offers, other, from) == most(offers, from, room_at(offers, days, from))
  require other[at] and every i in from..at { other[i] == picks[i] }
  claim picks[at]

  first_and_rest(offers, other, from)
  if from < at {
    tie_goes_to_earliest(offers, days, picks, other, from + 1, at)
  } else {
    none_has_more_merit(offers, other, at + 1, room_at(offers, days, at) - offers[at].days)
  }
}

proof fn picks_are_best(offers: [Offer], days: Int, picks: [Bool], other: [Bool]) {
  require offers.size == picks.size == other.size and is_taken_so(offers, days, picks)
  require 0 <= days <= 1_000 and days_of(offers, other, 0) <= days
  claim is_as_good(offers, picks, other)

  picks_have_most_merit(offers, days, picks, 0)
  none_has_more_merit(offers, other, 0, days)
  prove days_of(offers, other, 0) >= 0
  if merit_of(offers, other, 0) == merit_of(offers, picks, 0) {
    prove every at in 0..offers.size {
      if other[at] and every i in 0..at { other[i] == picks[i] } { picks[at] }
    } by {
      tie_goes_to_earliest(offers, days, picks, other, 0, at)
    }
  }
}

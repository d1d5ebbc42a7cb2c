// Which proposals to approve: the set that's worth most, of those that fit the days left.
part suggestion_proofs

import ./plan { Budget, Days, Investigation, Plan, Terms }
import ./worth { Stakes }

pub data Suggestion { proposals: List<Investigation> = [], days: Int = 0, worth: Int = 0 }

// What a chief engineer approves: each proposal's wording and days, by its id.
pub fn Suggestion.terms(self) -> Map<Text, Terms> {
  Map.of(@proposals, it => (copy it.id, it.terms()))
}

pub fn suggest(plan: Plan, stakes: Stakes) -> Suggestion {
  // The days that it shows are those of its proposals, and they fit. So is its worth.
  claim every it in result.proposals { plan.open.has(it) and it.due is none }
  claim if plan.open.all_distinct(it => it.id) { result.proposals.all_distinct(it => it.id) }
  claim result.days == result.proposals.sum(it => it.days) <= plan.days_left()
  claim result.worth == result.proposals.sum(it => stakes.exact_worth(it))

  // No set of proposals that fits is worth more.
  spec all = plan.open.filter(it => it.due is none)
  claim every set: List<Bool> {
    if set.size == all.size
        and range_list(0, all.size).sum(i => if set[i] { all[i].days } else { 0 })
          <= plan.days_left() {
      range_list(0, all.size).sum(i => if set[i] { stakes.exact_worth(all[i]) } else { 0 })
        <= result.worth
    }
  }

  days_left = Budget.of(plan.days_left()) else panic("the days used never exceed the budget")
  proposals = plan.proposals()
  offers = proposals.map(it => Offer { days: it.days, worth: stakes.worth(it) })
  picks = best_picks(offers, days_left)
  var suggestion = Suggestion {}
  for i, offer in offers {
    invariant suggestion.days + days_of(offers, picks, i) == days_of(offers, picks, 0)
    invariant suggestion.worth + worth_of(offers, picks, i) == worth_of(offers, picks, 0)
    invariant suggestion.days == suggestion.proposals.sum(it => it.days)
    invariant suggestion.worth == suggestion.proposals.sum(it => stakes.exact_worth(it))
    invariant if proposals.all_distinct(it => it.id) {
      suggestion.proposals.all_distinct(it => it.id)
    }

    invariant every it in suggestion.proposals { proposals[..i].has(it) }

    proof first_and_rest(offers, picks, i)
    if not picks[i] { continue }
    suggestion.proposals.push(proposals[i])
    suggestion.days += offer.days
    suggestion.worth += offer.worth
  }

  prove every set: List<Bool> {
    if set.size == all.size {
      days_of(offers, set, 0)
          == range_list(0, all.size).sum(i => if set[i] { all[i].days } else { 0 })
        and worth_of(offers, set, 0)
          == range_list(0, all.size).sum(i => if set[i] { stakes.exact_worth(all[i]) } else { 0 })
    }
  }

  suggestion
}

data Offer { days: Days, worth: Int }

// This orders sets by their worth, and then by fewer days, since a point outweighs a whole budget.
fn Offer.merit(self) -> Int { 1_001 * @worth - @days }

// Says of each offer whether it's in the best set. It takes each one that a best set could go on
// with, so a tie goes to the earliest.
fn best_picks(offers: [Offer], days: Budget) -> List<Bool> {
  claim result.size == offers.size and days_of(offers, result, 0) <= days
  claim every other: List<Bool> {
    if other.size == offers.size and days_of(offers, other, 0) <= days {
      is_as_good(offers, result, other)
    }
  }

  merits = best_merits(offers, days)
  var picks = List<Bool>(), room: Int = days
  for i, offer in offers {
    invariant picks.size == i
      and room == room_at(offers, days, i)
      and is_taken_so(offers, days, picks)

    is_picked =
      offer.days <= room and offer.merit() + merits[i + 1][room - offer.days] == merits[i][room]
    picks.push(is_picked)
    if is_picked { room -= offer.days }
  }

  proof picks_have_most_merit(offers, days, picks, 0)
  prove every other: List<Bool> {
    if other.size == offers.size and days_of(offers, other, 0) <= days {
      is_as_good(offers, picks, other)
    }
  } by {
    picks_are_best(offers, days, picks, other)
  }

  picks
}

// `result[i][room]` is the most merit that fits in `room` days, from the offers at `i` and after.
fn best_merits(offers: [Offer], days: Budget) -> List<List<Int>> {
  claim result.size == offers.size + 1
  claim every from, row in result { is_row(offers, from, days, row) }

  var merits = List.filled(offers.size + 1, List.filled(days + 1, 0))
  for i, offer in reverse offers {
    invariant merits.size == offers.size + 1
    invariant every from in i..=offers.size { is_row(offers, from, days, merits[from]) }

    later = merits[i + 1]
    merits[i] = List.filled_by(days + 1, room => {
      if offer.days > room { return later[room] }
      max(later[room], offer.merit() + later[room - offer.days])
    })
  }

  merits
}

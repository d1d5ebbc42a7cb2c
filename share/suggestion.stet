// Which proposals to approve: the set that's worth most, of those that fit the days left.
import ./plan { Budget, Days, Investigation, Plan }
import ./worth { Stakes }

pub data Suggestion { proposals: List<Investigation> = [], days: Int = 0, worth: Int = 0 }

pub fn Suggestion.ids(self) -> List<Text> { @proposals.map(it => it.id) }

pub fn suggest(plan: Plan, stakes: Stakes) -> Suggestion {
  days_left = Budget.of(plan.days_left()) else panic("the days used never exceed the budget")
  proposals = plan.proposals()
  offers = proposals.map(it => Offer { days: it.days, worth: stakes.worth(it) })
  picks = best_picks(offers, days_left)
  var suggestion = Suggestion {}
  for i, offer in offers {
    if not picks[i] { continue }
    suggestion.proposals.push(proposals[i])
    suggestion.days += offer.days
    suggestion.worth += offer.worth
  }

  suggestion
}

data Offer { days: Days, worth: Int }

// This orders sets by their worth, and then by fewer days, since a point outweighs a whole budget.
fn Offer.merit(self) -> Int { 1_001 * @worth - @days }

// Says of each offer whether it's in the best set. It takes each one that a best set could go on
// with, so a tie goes to the earliest.
fn best_picks(offers: [Offer], days: Budget) -> List<Bool> {
  merits = best_merits(offers, days)
  var picks = List<Bool>(), room: Int = days
  for i, offer in offers {
    is_picked =
      offer.days <= room and offer.merit() + merits[i + 1][room - offer.days] == merits[i][room]
    picks.push(is_picked)
    if is_picked { room -= offer.days }
  }

  picks
}

// `result[i][room]` is the most merit that fits in `room` days, from the offers at `i` and after.
fn best_merits(offers: [Offer], days: Budget) -> List<List<Int>> {
  var merits = List.filled(offers.size + 1, List.filled(days + 1, 0))
  for i, offer in reverse offers {
    later = merits[i + 1]
    merits[i] = List.filled_by(days + 1, room => {
      if offer.days > room { return later[room] }
      max(later[room], offer.merit() + later[room - offer.days])
    })
  }

  merits
}

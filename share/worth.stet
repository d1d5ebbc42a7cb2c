// What an investigation could do for the choice.
import ./figures { Figures }
import ./plan { Investigation }
import ./standings { Totals }
import ./unknowns { Unknown }

// The totals and the ranking, worked out once for all of a worksheet's investigations.
pub data Stakes { totals: Totals, ranked: List<Unknown> }

pub fn Stakes.new(figures: Figures) -> Stakes {
  Stakes { totals: standings.totals(figures), ranked: unknowns.ranked(figures) }
}

// An investigation's worth as NOTES.md defines it, which is the weighted widths of those of its
// scores that are in the ranking.
pub spec fn Stakes.exact_worth(self, investigation: Investigation) -> Int {
  @ranked.sum(it => {
    is_covered = it.cell.criterion_id == investigation.criterion_id
      and investigation.option_ids.has(it.cell.option_id)
    if is_covered { it.weight * (it.high - it.low) } else { 0 }
  })
}

pub fn Stakes.worth(self, investigation: Investigation) -> Int {
  claim result == @exact_worth(investigation)

  @ranked.sum(it => if investigation.covers(it.cell) { it.weighted_width() } else { 0 })
}

// The ids of the options in the running that these could rule out together. That's each one which
// would drop out if its own covered scores came in at their lows, and the others at their highs.
// A score that isn't in the ranking can't make that happen, so those are left as they are.
pub fn Stakes.could_rule_out(self, investigations: [Investigation]) -> List<Text> {
  claim every id: Text {
    result.has(id)
      == (@totals.get(id) is some(own)
        and not standings.is_ruled_out(@totals, id)
        and any other_id, other in @totals {
          other_id != id
            and own.best - swing(@ranked, investigations, id)
              < other.worst + swing(@ranked, investigations, other_id)
        })
  }

  standings.contenders(@totals).filter(id => @could_drop(id, investigations))
}

fn Stakes.could_drop(self, id: Str, investigations: [Investigation]) -> Bool {
  claim result
    == (@totals.get(id) is some(own) and any other_id, other in @totals {
      other_id != id
        and own.best - swing(@ranked, investigations, id)
          < other.worst + swing(@ranked, investigations, other_id)
    })

  supposed = @going_against(id, investigations)
  prove every other_id, _ in supposed { @totals.has(other_id) }
  prove every other_id, _ in @totals { supposed.has(other_id) }
  standings.is_ruled_out(supposed, id)
}

// How many points of an option's range these investigations cover.
spec fn swing(ranked: [Unknown], investigations: [Investigation], option_id: Str) -> Int {
  ranked.sum(unknown => {
    is_covered = any it in investigations {
      it.criterion_id == unknown.cell.criterion_id and it.option_ids.has(unknown.cell.option_id)
    }

    if is_covered and unknown.cell.option_id == option_id {
      unknown.weight * (unknown.high - unknown.low)
    } else {
      0
    }
  })
}

// The totals if every covered score went against this option.
fn Stakes.going_against(self, loser_id: Str, investigations: [Investigation]) -> Totals {
  claim @has_swung(result, @ranked, loser_id, investigations)

  var supposed = copy @totals
  for done, unknown in @ranked {
    invariant @has_swung(supposed, @ranked[..done], loser_id, investigations)

    if not investigations.any(it => it.covers(unknown.cell)) { continue }
    mark = if unknown.cell.option_id == loser_id { unknown.low } else { unknown.high }
    supposed = unknown.settled_at(mark, supposed)
  }

  supposed
}

spec fn Stakes.has_swung(
  self,
  supposed: Totals,
  ranked: [Unknown],
  loser_id: Str,
  investigations: [Investigation],
) -> Bool {
  (every id: Text { supposed.has(id) == @totals.has(id) }) and every id, was in @totals {
    if id == loser_id {
      supposed[id].best == was.best - swing(ranked, investigations, id)
    } else {
      supposed[id].worst == was.worst + swing(ranked, investigations, id)
    }
  }
}

// What an investigation could do for the choice.
import ./figures { Figures }
import ./plan { Investigation }
import ./standings { Totals }
import ./unknowns { Unknown }

// The totals and the ranking, worked out once for all of a worksheet's investigations.
pub data Stakes { totals: Totals, ranked: List<Unknown> }

pub fn Stakes.new(figures: Figures) -> Stakes {
  Stakes { totals: standings.totals(figures), ranked: unknowns.ranked(figures) }
}

pub fn Stakes.worth(self, investigation: Investigation) -> Int {
  @ranked.sum(it => if investigation.covers(it.cell) { it.weighted_width() } else { 0 })
}

// The ids of the options in the running that these could rule out together. That's each one which
// would drop out if its own covered scores came in at their lows, and the others at their highs.
// A score that isn't in the ranking can't make that happen, so those are left as they are.
pub fn Stakes.could_rule_out(self, investigations: [Investigation]) -> List<Text> {
  covered = @ranked.filter(unknown => investigations.any(it => it.covers(unknown.cell)))
  standings.contenders(@totals).filter(id => {
    var supposed = copy @totals
    for unknown in covered {
      mark = if unknown.cell.option_id == id { unknown.low } else { unknown.high }
      supposed = unknown.settled_at(mark, supposed)
    }

    standings.is_ruled_out(supposed, id)
  })
}

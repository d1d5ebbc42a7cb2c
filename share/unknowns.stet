// The scores that are still uncertain and still matter, and what finding one out would change.
part tipping_proofs

import ./figures { Cell, Estimate, Figures, Mark, Weight }
import ./standings { Total, Totals, place }

pub data Unknown { key cell: Cell, weight: Weight, low: Mark, high: Mark }

// How many points this score can move its option's total by.
pub fn Unknown.weighted_width(self) -> Int { @weight * (@high - @low) }

// Whether this is one of the worksheet's scores, and isn't yet known exactly.
spec fn is_open(unknown: Unknown, figures: Figures) -> Bool {
  figures.criteria.get(unknown.cell.criterion_id)?.weight == unknown.weight
    and figures.estimate(unknown.cell).low == unknown.low
    and figures.estimate(unknown.cell).high == unknown.high
    and unknown.low < unknown.high
}

// Whether `a` comes before `b` in the worksheet: by its option, and then by its criterion.
spec fn is_earlier(a: Cell, b: Cell, figures: Figures) -> Bool {
  place(figures.options, a.option_id) < place(figures.options, b.option_id)
    or (a.option_id == b.option_id
      and place(figures.criteria, a.criterion_id) < place(figures.criteria, b.criterion_id))
}

spec fn is_in_worksheet_order(unknowns: [Unknown], figures: Figures) -> Bool {
  every j in 0..unknowns.size {
    every i in 0..j { is_earlier(unknowns[i].cell, unknowns[j].cell, figures) }
  }
}

// The unknowns that could still change the winner, widest first. Those are the open ranges of the
// options in the running, as long as there's more than one such option.
pub fn ranked(figures: Figures) -> List<Unknown> {
  spec running = standings.contenders(standings.totals(figures))
  claim every i in 1..result.size {
    result[i - 1].weight * (result[i - 1].high - result[i - 1].low)
      >= result[i].weight * (result[i].high - result[i].low)
  }

  claim every unknown: Unknown {
    result.has(unknown)
      == (running.size > 1 and running.has(unknown.cell.option_id) and is_open(unknown, figures))
  }

  // No score is listed twice, and equal widths keep the worksheet's order.
  claim every j in 0..result.size {
    every i in 0..j { result[i].cell != result[j].cell }
  }

  claim every j in 0..result.size {
    every i in 0..j {
      if result[i].weighted_width() == result[j].weighted_width() {
        is_earlier(result[i].cell, result[j].cell, figures)
      }
    }
  }

  contenders = standings.contenders(standings.totals(figures))
  if contenders.size < 2 { return [] }
  open_ranges(figures, contenders).sorted_by(unknown => -unknown.weighted_width())
}

fn open_ranges(figures: Figures, option_ids: [Text]) -> List<Unknown> {
  proved require every j in 0..option_ids.size {
    every i in 0..j {
      place(figures.options, option_ids[i]) < place(figures.options, option_ids[j])
    }
  }

  claim is_in_worksheet_order(result, figures)
  claim every unknown: Unknown {
    result.has(unknown) == (option_ids.has(unknown.cell.option_id) and is_open(unknown, figures))
  }

  var found = List<Unknown>()
  for done, option_id in option_ids {
    invariant is_in_worksheet_order(found, figures)
    invariant every unknown: Unknown {
      found.has(unknown)
        == (option_ids[..done].has(unknown.cell.option_id) and is_open(unknown, figures))
    }

    found.append(open_ranges_of(figures, option_id))
  }

  found
}

fn open_ranges_of(figures: Figures, option_id: Str) -> List<Unknown> {
  claim is_in_worksheet_order(result, figures)
  claim every unknown: Unknown {
    result.has(unknown) == (unknown.cell.option_id == option_id and is_open(unknown, figures))
  }

  figures.criteria.filter_map((criterion_id, criterion) => {
    cell = Cell { option_id, criterion_id }
    Estimate { low, high, .. } = figures.estimate(cell)
    if low < high { Unknown { cell, weight: criterion.weight, low, high } } else { none }
  })
}

// ## What finding one out would change

pub spec fn Unknown.worst_at(self, mark: Int, option_id: Str, total: Total) -> Int {
  total.worst + if option_id == @cell.option_id { @weight * (mark - @low) } else { 0 }
}

pub spec fn Unknown.best_at(self, mark: Int, option_id: Str, total: Total) -> Int {
  total.best - if option_id == @cell.option_id { @weight * (@high - mark) } else { 0 }
}

// Whether an option is in the running now, and wouldn't be if this score turned out to be `mark`.
spec fn Unknown.ends(self, option_id: Str, mark: Int, totals: Totals) -> Bool {
  totals.get(option_id) is some(own)
    and not standings.is_ruled_out(totals, option_id)
    and any id, other in totals {
      id != option_id and @best_at(mark, option_id, own) < @worst_at(mark, id, other)
    }
}

// The totals as they'd be if this score turned out to be `mark`.
pub fn Unknown.settled_at(self, mark: Int, take totals: Totals) -> Totals {
  claim every id: Text { result.has(id) == (old totals).has(id) }
  claim every id, was in old totals {
    result[id].worst == @worst_at(mark, id, was) and result[id].best == @best_at(mark, id, was)
  }

  if edit totals.get(@cell.option_id) is some(total) {
    total.worst += @weight * (mark - @low)
    total.best -= @weight * (@high - mark)
  }

  totals
}

// The options that would drop out of the running if this score turned out to be `mark`.
pub fn Unknown.would_rule_out(self, mark: Int, totals: Totals) -> List<Text> {
  claim every id: Text { result.has(id) == @ends(id, mark, totals) }

  settled = @settled_at(mark, totals)
  standings.contenders(totals).filter(id => standings.is_ruled_out(settled, id))
}

// A result that would rule out an option. If that's the unknown's own option, any lower mark would
// too, and if it's a rival, any higher one would.
pub data TippingPoint { key loser_id: Text, mark: Int }

// Whether the page's "5 or less" or "7 or more" takes in this mark.
spec fn Unknown.is_past(self, point: TippingPoint, mark: Int) -> Bool {
  if point.loser_id == @cell.option_id { mark <= point.mark } else { mark >= point.mark }
}

pub fn Unknown.tipping_points(self, totals: Totals) -> List<TippingPoint> {
  // Each option that this could rule out is listed once, with just the results that would do it.
  claim result.all_distinct(point => point.loser_id)
  claim every point in result {
    @low <= point.mark <= @high and every mark in @low..=@high {
      @ends(point.loser_id, mark, totals) == @is_past(point, mark)
    }
  }

  claim every mark in @low..=@high {
    every id, _ in totals {
      if @ends(id, mark, totals) { result.any(point => point.loser_id == id) }
    }
  }

  var marks = Map<Text, Int>()  // by the loser's id
  for mark in @low..@high + 1 {
    invariant every id: Text { @tips_at(marks.get(id), id, mark, totals) }

    losers = @would_rule_out(mark, totals)
    spec earlier = marks
    for done, id in losers {
      invariant every other: Text {
        marks.get(other)
          == if losers[..done].has(other) and (other == @cell.option_id or not earlier.has(other)) {
            some(mark)
          } else {
            earlier.get(other)
          }
      }

      if id == @cell.option_id or not marks.has(id) { marks[id] = mark }
    }
  }

  marks.map((loser_id, mark) => TippingPoint { loser_id, mark })
}

// Whether `found` is an option's tipping point among the marks below `end`, or none if it has none.
spec fn Unknown.tips_at(self, found: Int?, option_id: Str, end: Int, totals: Totals) -> Bool {
  tip = found else return every mark in @low..end { not @ends(option_id, mark, totals) }
  @low <= tip < end and @ends(option_id, tip, totals) and every mark in @low..end {
    @ends(option_id, mark, totals)
      == if option_id == @cell.option_id { mark <= tip } else { mark >= tip }
  }
}

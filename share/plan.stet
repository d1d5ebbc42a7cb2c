// A worksheet's plan: its budget of days, and the investigations that narrow its scores. The whole
// team may see all of this, so the server saves it and the page draws it in one shape.
import time
import ./figures { Cell, Estimate, Figures, Mark }

// A form shows the message that follows each `where`.
pub type Budget = Int where 0 <= it <= 1_000, "Enter a whole number of days from 0 to 1,000."
pub type Days = Int where 1 <= it <= 250, "Enter a whole number of days from 1 to 250."

pub type Brief = Text
  where not it.is_blank() and it.char_count() <= 300, "Enter 1 to 300 characters."

// One that's open. It's a proposal until it's approved, which gives it a due date. It names no
// specialist, since it's always that of whoever has its criterion.
pub data Investigation {
  key id: Text,
  work: Brief,
  days: Days,
  criterion_id: Text,
  option_ids: List<Text>,
  due: time.Date? = none,
}

// The part of an open investigation that its specialist may correct.
pub data Terms { work: Brief, days: Days }

pub fn Investigation.terms(self) -> Terms { Terms { work: @work, days: @days } }

pub fn Investigation.is_approved(self) -> Bool { @due is not none }

pub fn Investigation.covers(self, cell: Cell) -> Bool {
  @criterion_id == cell.criterion_id and @option_ids.has(cell.option_id)
}

// An investigation with names in place of ids, so that it still makes sense after its criterion or
// an option has been renamed or removed.
pub data Outline { work: Text, days: Days, criterion: Text, options: List<Text> }

pub fn Investigation.outline(self, figures: Figures) -> Outline {
  Outline {
    work: @work,
    days: @days,
    criterion: figures.criteria.get(@criterion_id)?.name else "",
    options: @option_ids.map(id => figures.option_name(id)),
  }
}

// One option's low and high, on an investigation's criterion.
pub data Range { key option_id: Text, low: Mark, high: Mark }
  where low <= high, "The low figure can't be above the high one."

// The scores that it covers, as they are now.
pub fn Investigation.ranges(self, figures: Figures) -> List<Range> {
  @option_ids.map(option_id => {
    Estimate { low, high, .. } = figures.estimate(Cell { option_id, criterion_id: @criterion_id })
    Range { option_id, low, high }
  })
}

// The notes of one of its scores, which finishing would replace.
pub data Notes { evidence: Text, next_step: Text }

pub fn Investigation.notes(self, figures: Figures) -> List<Notes> {
  @option_ids.map(option_id => {
    estimate = figures.estimate(Cell { option_id, criterion_id: @criterion_id })
    Notes { evidence: estimate.evidence, next_step: estimate.next_step }
  })
}

// `before` and `after` have a range for each of the outline's options, in its order.
pub data Finished {
  key id: Text,
  outline: Outline,
  finding: Brief,
  before: List<Range>,
  after: List<Range>,
  finisher_id: Text,
  made: Moment,
}

pub data Plan {
  budget: Budget = 0,
  open: List<Investigation> = [],  // in the order that they were proposed
  finished: List<Finished> = [],   // in the order that they were finished
}

pub fn Plan.proposals(self) -> List<Investigation> { @open.filter(it => not it.is_approved()) }
pub fn Plan.approved(self) -> List<Investigation> { @open.filter(it => it.is_approved()) }

// The open investigation that a score is in.
pub fn Plan.covering(self, cell: Cell) -> Investigation? {
  @open.first_where(it => it.covers(cell))
}

pub fn Plan.days_used(self) -> Int {
  @open.sum(it => if it.is_approved() { it.days } else { 0 }) + @finished.sum(it => it.outline.days)
}

pub fn Plan.days_left(self) -> Int {
  claim result
    == @budget
      - @open.sum(it => if it.due is none { 0 } else { it.days })
      - @finished.sum(it => it.outline.days)

  @budget - @days_used()
}

// What's compared to tell whether a plan has changed since it was shown. Finished investigations
// are never changed or removed, so their count stands for them. They could be too many to send
// back.
pub data Digest { budget: Budget = 0, open: List<Investigation> = [], finished_count: Int = 0 }

pub fn Plan.digest(self) -> Digest {
  Digest { budget: @budget, open: @open, finished_count: @finished.size }
}

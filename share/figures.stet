// A worksheet's figures: its options, its weighted criteria, and the scores that have been given.
// The whole team may see all of this, so the server saves it and the page draws it in one shape.

pub const top_mark = 10
pub const max_options = 10
pub const max_criteria = 20

// A form shows the message that follows each `where`.
pub type Mark = Int where 0 <= it <= top_mark, "Enter a whole number from 0 to 10."
pub type Weight = Int where 1 <= it <= 100, "Enter a whole number from 1 to 100."

pub type Name = Text
  where not it.is_blank() and it.char_count() <= 60, "Enter a name of up to 60 characters."

pub type Note = Text where it.char_count() <= 300, "Keep this to 300 characters."

// One of the designs to choose among.
pub data Option { name: Name, description: Note = "" }

// `guide` says what a 0 and a 10 mean. Nobody can score a criterion that has no specialist.
pub data Criterion { name: Name, weight: Weight, guide: Note = "", specialist_id: Text? }

// What a specialist believes, why, and what would narrow it down. With no evidence at all, the
// truth could be anywhere on the scale.
pub data Estimate {
  low: Mark = 0,
  high: Mark = top_mark,
  evidence: Note = "",
  next_step: Note = "",
} where low <= high, "The low figure can't be above the high one."

pub data Score { estimate: Estimate, scorer_id: Text, given: Moment }

// The place for one option's score on one criterion.
pub data Cell { option_id: Text, criterion_id: Text }

// Options and criteria are by id, in the order that they were added.
pub data Figures {
  options: Map<Text, Option> = Map(),
  criteria: Map<Text, Criterion> = Map(),
  scores: Map<Cell, Score> = Map(),
}

pub fn Figures.option_name(self, id: Str) -> Text { @options.get(id)?.name else "" }

// Whether there's enough here to make a choice.
pub fn Figures.is_comparable(self) -> Bool { @options.size >= 2 and not @criteria.is_empty() }

// A blank counts as the whole scale, so that it can't rule an option out unfairly.
pub fn Figures.estimate(self, cell: Cell) -> Estimate {
  claim if @scores.get(cell) is some(score) {
    result == score.estimate
  } else {
    result.low == 0 and result.high == 10
  }

  @scores.get(cell)?.estimate else Estimate {}
}

// The cells of these criteria that nobody has scored, a criterion at a time.
pub fn Figures.blanks(self, criterion_ids: [Text]) -> List<Cell> {
  criterion_ids
    .flat_map(criterion_id => @options.map((option_id, _) => Cell { option_id, criterion_id }))
    .filter(cell => not @scores.has(cell))
}

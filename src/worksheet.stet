// A worksheet, which is one choice among designs.
import calls
import ../share/figures { Criterion, Figures, Option }
import ../share/plan { Digest, Plan }

pub type Question = Text
  where not it.is_blank() and it.char_count() <= 120, "Enter a question of up to 120 characters."

pub type Paragraph = Text where it.char_count() <= 1_000, "Keep this to 1,000 characters."

pub type Reason = Text
  where not it.is_blank() and it.char_count() <= 1_000, "Say why, in up to 1,000 characters."

pub data Topic { question: Question, background: Paragraph = "" }

pub data Decision { option_id: Text, reason: Reason, chief_id: Text, made: Moment }

// A worksheet is one row, so freezing that row freezes every figure and investigation in it.
pub data Worksheet {
  topic: Topic,
  started: Moment,
  figures: Figures = Figures {},
  decision: Decision? = none,
  plan: Plan = Plan {},
}

// All that the chief engineer sees before she decides or deletes a worksheet. Her browser sends it
// back to be compared, and it's never saved.
pub data Basis { topic: Topic, figures: Figures, plan: Digest = Digest {} }

pub fn Worksheet.basis(self) -> Basis {
  Basis { topic: @topic, figures: @figures, plan: @plan.digest() }
}

pub fn Worksheet.option(self, id: Str) -> Option {
  @figures.options.get(id) else fail calls.not_found("That option has been removed.")
}

pub fn Worksheet.criterion(self, id: Str) -> Criterion {
  @figures.criteria.get(id) else fail calls.not_found("That criterion has been removed.")
}

// Where an investigation is among the open ones.
pub fn Worksheet.place_of_open(self, id: Str) -> Int {
  @plan.open.find_where(it => it.id == id)
    else fail calls.not_found("That investigation isn't open any more.")
}

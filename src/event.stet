// One entry in a worksheet's history. It keeps names and not ids, so that it still makes sense
// after what it's about has been renamed or removed.
import time
import ../share/figures { Criterion, Estimate, Figures, Option }
import ../share/plan { Finished, Notes, Outline }
import ../share/standings
import ./worksheet { Topic }

pub data Rescore { option: Text, criterion: Text, was: Estimate?, now: Estimate }

pub type Change =
  | started
  | topic_edited(question: Text)  // Only an earlier release saved this.
  | option_added(name: Text)
  | option_edited(was: Text, now: Text)  // Only an earlier release saved this.
  | option_removed(name: Text)
  | criterion_added(criterion: Criterion)
  | criterion_edited(was: Criterion, now: Criterion)
  | criterion_removed(name: Text)
  | scored(rescore: Rescore)
  | chose(option: Text)
  | proposed(outline: Outline)
  | withdrew(outline: Outline)
  | cancelled(outline: Outline)
  | budget_set(was: Int, now: Int)
  | approved(outlines: List<Outline>, due: time.Date)
  | finished(finished: Finished)
  | investigation_edited(was: Outline, now: Outline)
  | topic_changed(was: Topic, now: Topic)
  | option_changed(was: Option, now: Option)

// `ruled_out` and `brought_back` name the options whose standing this change decided.
// `cancelled` has the investigations that went with an option or a criterion that it removed.
// `replaced` has the old notes of each score that it finished, in the order of their ranges.
pub data Event {
  author_id: Text,
  made: Moment,
  change: Change,
  ruled_out: List<Text> = [],
  brought_back: List<Text> = [],
  cancelled: List<Outline> = [],
  replaced: List<Notes> = [],
}

// The day is in UTC.
pub fn Event.author_and_day(self) -> (Text, time.Date) { (copy @author_id, time.date(@made)) }

// The names of the options that are in the running on `first`, and ruled out on `second`.
pub fn dropouts(first: Figures, second: Figures) -> List<Text> {
  spec was = standings.totals(first)
  spec now = standings.totals(second)
  claim every name: Text {
    result.has(name) == any id, option in second.options {
      option.name == name
        and first.options.has(id)
        and not standings.is_ruled_out(was, id)
        and standings.is_ruled_out(now, id)
    }
  }

  totals = standings.totals(second)
  standings.contenders(standings.totals(first))
    .filter(id => standings.is_ruled_out(totals, id))
    .filter_map(id => second.options.get(id)?.name)
}

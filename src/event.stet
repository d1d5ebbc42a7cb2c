// One entry in a worksheet's history. It keeps names and not ids, so that it still makes sense
// after what it's about has been renamed or removed.
import time
import server/store
import ../share/figures { Criterion, Estimate, Figures, Option }
import ../share/plan { Finished, Notes, Outline }
import ../share/standings
import ./event_v1 { EventV1 }
import ./worksheet { Topic }

pub data Rescore { option: Text, criterion: Text, was: Estimate?, now: Estimate }

// site/src/change_wording.stet has all that each of these says.
pub type Change =
  | started
  | topic_changed(was: Topic, now: Topic)
  | option_added(name: Text)
  | option_changed(was: Option, now: Option)
  | option_removed(name: Text, cancelled: List<Outline>)
  | criterion_added(criterion: Criterion)
  | criterion_changed(was: Criterion, now: Criterion)
  | criterion_removed(name: Text, cancelled: List<Outline>)
  | scored(rescore: Rescore)
  | chose(option: Text)
  | proposed(outline: Outline)
  | investigation_changed(was: Outline, now: Outline)
  | withdrew(outline: Outline)
  | cancelled(outline: Outline)
  | budget_set(was: Int, now: Int)
  | approved(outlines: List<Outline>, due: time.Date)
  | finished(finished: Finished, replaced: List<Notes>)  // the old notes, in its ranges' order
  // Only old data has these, from before the history kept the words that an edit replaced.
  | old_topic_edit(question: Text)
  | old_option_edit(old_name: Text, name: Text)

// `ruled_out` and `brought_back` name the options whose standing this change decided.
pub data Event {
  author_id: Text,
  made: Moment,
  change: Change,
  ruled_out: List<Text> = [],
  brought_back: List<Text> = [],
}

pub Event is store.Row {
  version = 2

  fn upgrade(take old: EventV1) -> Event {
    EventV1 { author_id, made, ruled_out, brought_back, .. } = old
    Event { author_id, made, change: old.whole_change(), ruled_out, brought_back }
  }
}

// The day is in UTC.
pub fn Event.author_and_day(self) -> (Text, time.Date) { (copy @author_id, time.date(@made)) }

// The names of the options that are in the running on `first`, and ruled out on `second`.
pub fn dropouts(first: Figures, second: Figures) -> List<Text> {
  spec was = standings.totals(first)
  spec now = standings.totals(second)
  claim every name: Text {
    result.has(name) == any id, option in second.options {
      option.name == name
        and first.options.has(id)
        and not standings.is_ruled_out(was, id)
        and standings.is_ruled_out(now, id)
    }
  }

  totals = standings.totals(second)
  standings.contenders(standings.totals(first))
    .filter(id => standings.is_ruled_out(totals, id))
    .filter_map(id => second.options.get(id)?.name)
}

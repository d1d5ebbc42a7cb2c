// An entry in the history, as earlier releases saved it. Only `Event.upgrade` uses this. Don't
// change these types, since data and backups still have them.
import time
import server/store
import ../share/figures { Criterion, Option }
import ../share/plan { Finished, Notes, Outline }
import ./event { Change, Rescore }
import ./worksheet { Topic }

pub type ChangeV1 =
  | started
  | topic_edited(question: Text)
  | option_added(name: Text)
  | option_edited(was: Text, now: Text)
  | option_removed(name: Text)
  | criterion_added(criterion: Criterion)
  | criterion_edited(was: Criterion, now: Criterion)
  | criterion_removed(name: Text)
  | scored(rescore: Rescore)
  | chose(option: Text)
  | proposed(outline: Outline)
  | withdrew(outline: Outline)
  | cancelled(outline: Outline)
  | budget_set(was: Int, now: Int)
  | approved(outlines: List<Outline>, due: time.Date)
  | finished(finished: Finished)
  | investigation_edited(was: Outline, now: Outline)
  | topic_changed(was: Topic, now: Topic)
  | option_changed(was: Option, now: Option)

// Only a removal has `cancelled`, and only a finish has `replaced`.
pub data EventV1 {
  author_id: Text,
  made: Moment,
  change: ChangeV1,
  ruled_out: List<Text> = [],
  brought_back: List<Text> = [],
  cancelled: List<Outline> = [],
  replaced: List<Notes> = [],
}

pub EventV1 is store.Row

pub fn EventV1.whole_change(self) -> Change {
  match @change {
    :started => :started
    :topic_edited(question) => :old_topic_edit(question)
    :option_added(name) => :option_added(name)
    :option_edited(was, now) => :old_option_edit(was, now)
    :option_removed(name) => :option_removed(name, @cancelled)
    :criterion_added(criterion) => :criterion_added(criterion)
    :criterion_edited(was, now) => :criterion_changed(was, now)
    :criterion_removed(name) => :criterion_removed(name, @cancelled)
    :scored(rescore) => :scored(rescore)
    :chose(option) => :chose(option)
    :proposed(outline) => :proposed(outline)
    :withdrew(outline) => :withdrew(outline)
    :cancelled(outline) => :cancelled(outline)
    :budget_set(was, now) => :budget_set(was, now)
    :approved(outlines, due) => :approved(outlines, due)
    :finished(finished) => :finished(finished, @replaced)
    :investigation_edited(was, now) => :investigation_changed(was, now)
    :topic_changed(was, now) => :topic_changed(was, now)
    :option_changed(was, now) => :option_changed(was, now)
  }
}

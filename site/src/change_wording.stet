// All that each kind of change says in the history.
import locale
import time
import ../../share/figures { Criterion, Estimate, Option }
import ../../share/plan { Finished, Notes, Outline }
import ../../share/typed { isolated, quoted }
import ../../src/event { Change, Rescore }
import ../../src/worksheet { Topic }
import ../../src/worksheets { Sheet }
import ./wording

// `summary` follows the author's name, and `details` go under it.
pub data Words { summary: Text, details: List<Line> = [] }

// Prose keeps the line breaks that were typed.
pub data Line { text: Text, is_prose: Bool = false }

pub fn describe(sheet: Sheet, change: Change) -> Words {
  match change {
    :started => just("started this worksheet")
    :topic_changed(was, now) => topic_changed(was, now)
    :option_added(name) => just("added the option {isolated(name)}")
    :option_changed(was, now) => option_changed(was, now)
    :option_removed(name, cancelled) => removed("option", name, cancelled)
    :criterion_added(added) => criterion_added(sheet, added)
    :criterion_changed(was, now) => criterion_changed(sheet, was, now)
    :criterion_removed(name, cancelled) => removed("criterion", name, cancelled)
    :scored(rescore) => scored(rescore)
    :chose(option) => just("chose {isolated(option)}, and froze the figures")
    :proposed(outline) => just("proposed {wording.investigation(outline)}")
    :investigation_changed(was, now) => {
      just("changed {wording.investigation(was)} to {wording.investigation(now)}")
    }
    :withdrew(outline) => just("withdrew {wording.investigation(outline)}")
    :cancelled(outline) => just("cancelled {wording.investigation(outline)}")
    :budget_set(was, now) => {
      just("changed the budget from {wording.days(was)} to {wording.days(now)}")
    }
    :approved(outlines, due) => approved(outlines, due)
    :finished(investigation, replaced) => finished(investigation, replaced)

    // Only old data has these.
    :old_topic_edit(question) =>
      just("edited the question or its background, as {quoted(question)}")
    :old_option_edit(old_name, name) => just(option_summary(old_name, name))
  }
}

fn just(summary: Str) -> Words { Words { summary } }

fn topic_changed(was: Topic, now: Topic) -> Words {
  summary: Text = if was.question == now.question {
    "edited the background"
  } else {
    "changed the question from {quoted(was.question)} to {quoted(now.question)}"
  }

  Words { summary, details: note_lines("the background", was.background, now.background) }
}

fn option_changed(was: Option, now: Option) -> Words {
  Words {
    summary: option_summary(was.name, now.name),
    details: note_lines("the description", was.description, now.description),
  }
}

fn option_summary(old_name: Str, name: Str) -> Text {
  if old_name == name { return "edited the description of {isolated(name)}" }
  "renamed the option {isolated(old_name)} to {isolated(name)}"
}

fn criterion_added(sheet: Sheet, added: Criterion) -> Words {
  text = "added the criterion {isolated(added.name)}, with a weight of {added.weight}"
  id = added.specialist_id else return just(text)
  just("{text}, for {wording.person(sheet, id)} to score")
}

fn criterion_changed(sheet: Sheet, was: Criterion, now: Criterion) -> Words {
  var differences = List<Text>()
  if was.name != now.name { differences.push("renamed to {isolated(now.name)}") }
  if was.weight != now.weight { differences.push("weight from {was.weight} to {now.weight}") }
  if was.guide != now.guide {
    differences.push("{if now.guide.is_blank() { "no" } else { "new" }} wording for 0 and 10")
  }

  if was.specialist_id != now.specialist_id {
    specialist = now.specialist_id.map(id => wording.person(sheet, id)) else "nobody"
    differences.push("assigned to {specialist}")
  }

  Words {
    summary: "changed {isolated(was.name)}: {differences.join(", ")}",
    details: note_lines("the wording for 0 and 10", was.guide, now.guide),
  }
}

fn removed(kind: Str, name: Str, cancelled: [Outline]) -> Words {
  Words {
    summary: "removed the {kind} {isolated(name)}",
    details: cancelled.map(it => Line { text: "This cancelled {wording.investigation(it)}." }),
  }
}

fn scored(rescore: Rescore) -> Words {
  (was, now) = (rescore.was else Estimate {}, rescore.now)
  subject = "{isolated(rescore.criterion)} for {isolated(rescore.option)}"
  (old_range, range) = (wording.range(was.low, was.high), wording.range(now.low, now.high))
  summary: Text = if rescore.was is none {
    "scored {subject} as {range}"
  } else if (was.low, was.high) == (now.low, now.high) {
    "edited the notes on {subject}"
  } else if was.low <= now.low and now.high <= was.high {
    "narrowed {subject} from {old_range} to {range}"
  } else {
    "changed {subject} from {old_range} to {range}"
  }

  details = note_lines("the evidence", was.evidence, now.evidence)
    + note_lines("the next step", was.next_step, now.next_step)
  Words { summary, details }
}

fn approved(outlines: [Outline], due: time.Date) -> Words {
  if outlines is [only] {
    return just("approved {wording.investigation(only)}, due {locale.date(due)}")
  }

  Words {
    summary: "approved {outlines.size} investigations, due {locale.date(due)}",
    details: outlines.map(it => Line { text: wording.investigation(it) }),
  }
}

fn finished(investigation: Finished, replaced: [Notes]) -> Words {
  Finished { outline, finding, .. } = investigation
  var details = [prose(finding)] + wording.results(investigation).map(text => Line { text })
  for i, notes in replaced {
    option = isolated(outline.options[i])

    // Evidence that was the same as the finding wasn't replaced.
    if not notes.evidence.is_blank() and notes.evidence != finding {
      details.push(prose("{option}: replaced the evidence, which was {quoted(notes.evidence)}"))
    }

    if not notes.next_step.is_blank() {
      details.push(prose("{option}: emptied the next step, which was {quoted(notes.next_step)}"))
    }
  }

  Words { summary: "finished {wording.investigation(outline)}", details }
}

// Gives one line if the note changed, or else none. One that's only spaces counts as empty, as it
// does on the screens.
fn note_lines(note: Str, was: Str, now: Str) -> List<Line> {
  if was == now { return [] }
  match (was.is_blank(), now.is_blank()) {
    (true, true) => []
    (true, false) => [prose("Added {note} {quoted(now)}")]
    (false, true) => [prose("Emptied {note}, which was {quoted(was)}")]
    (false, false) => [prose("Changed {note} from {quoted(was)} to {quoted(now)}")]
  }
}

fn prose(text: Str) -> Line { Line { text, is_prose: true } }

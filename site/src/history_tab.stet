// Who changed what in a worksheet, and which changes decided an option's standing.
import avatar { Avatar }
import locale
import widgets/relative_time { RelativeTime }
import ../../share/figures { Criterion, Estimate }
import ../../share/plan { Finished, Notes }
import ../../share/typed { isolated, quoted }
import ../../src/event { Change, Rescore }
import ../../src/history { Entry }
import ../../src/worksheets { Sheet }
import ./wording

pub view HistoryTab(sheet: Sheet) {
  var cursor = ""
  live loaded = Server.history.page(sheet.id, @cursor)

  page = @loaded else return

  <section class="stack">
    <ul class="list history">
      for entry in page.entries { <EventRow sheet={sheet} entry={entry}/> }
    </ul>
    <div class="row">
      if not @cursor.is_empty() { <button on.click={@cursor = ""}>"Newest changes"</button> }
      if page.next is some(next) {
        <button class="end" on.click={@cursor = next}>"Older changes"</button>
      }
    </div>
  </section>
}

pub view EventRow(sheet: Sheet, entry: Entry) {
  <li>
    <Avatar name={wording.bare_name(sheet, entry.author_id)}/>
    <div>
      <p>
        <strong>{wording.person(sheet, entry.author_id)}</strong>" {describe(sheet, entry.change)}."
      </p>
      for i, line in changed_notes(entry.change) key i { <small class="prose">{line}</small> }
      if entry.change is :approved(outlines, _) and outlines.size > 1 {
        for i, outline in outlines key i { <small>{wording.investigation(outline)}</small> }
      }
      if entry.change is :finished(finished) {
        <small class="prose">{finished.finding}</small>
        for i, line in wording.results(finished) key i { <small>{line}</small> }
        for i, line in replaced_notes(finished, entry.replaced) key i {
          <small class="prose">{line}</small>
        }
      }
      for i, outline in entry.cancelled key i {
        <small>"This cancelled {wording.investigation(outline)}."</small>
      }
      for name in entry.ruled_out {
        <span class="badge warning">"Ruled out {isolated(name)}"</span>
      }
      for name in entry.brought_back {
        <span class="badge success">"Brought back {isolated(name)}"</span>
      }
    </div>
    <RelativeTime class="muted" at={entry.made} is_past={true}/>
  </li>
}

fn describe(sheet: Sheet, change: Change) -> Text {
  match change {
    :started => "started this worksheet"
    :topic_edited(question) => "edited the question or its background, as {quoted(question)}"
    :topic_changed(was, now) if was.question == now.question => "edited the background"
    :topic_changed(was, now) => {
      "changed the question from {quoted(was.question)} to {quoted(now.question)}"
    }
    :option_added(name) => "added the option {isolated(name)}"
    :option_edited(was, now) => describe_option(was, now)
    :option_changed(was, now) => describe_option(was.name, now.name)
    :option_removed(name) => "removed the option {isolated(name)}"
    :criterion_added(added) => describe_addition(sheet, added)
    :criterion_edited(was, now) => {
      "changed {isolated(was.name)}: {differences(sheet, was, now).join(", ")}"
    }
    :criterion_removed(name) => "removed the criterion {isolated(name)}"
    :scored(rescore) => describe_score(rescore)
    :chose(option) => "chose {isolated(option)}, and froze the figures"
    :proposed(outline) => "proposed {wording.investigation(outline)}"
    :investigation_edited(was, now) => {
      "changed {wording.investigation(was)} to {wording.investigation(now)}"
    }
    :withdrew(outline) => "withdrew {wording.investigation(outline)}"
    :cancelled(outline) => "cancelled {wording.investigation(outline)}"
    :budget_set(was, now) => "changed the budget from {wording.days(was)} to {wording.days(now)}"
    :approved([only], due) => "approved {wording.investigation(only)}, due {locale.date(due)}"
    :approved(outlines, due) => "approved {outlines.size} investigations, due {locale.date(due)}"
    :finished(finished) => "finished {wording.investigation(finished.outline)}"
  }
}

// Gives a line for each note that an edit changed.
fn changed_notes(change: Change) -> List<Text> {
  match change {
    :topic_changed(was, now) => changed_note("the background", was.background, now.background)
    :option_changed(was, now) => changed_note("the description", was.description, now.description)
    :criterion_edited(was, now) => changed_note("the wording for 0 and 10", was.guide, now.guide)
    :scored(rescore) => {
      (was, now) = (rescore.was else Estimate {}, rescore.now)
      changed_note("the evidence", was.evidence, now.evidence)
        + changed_note("the next step", was.next_step, now.next_step)
    }
    else => []
  }
}

// Gives one line, or none. A note that's only spaces counts as empty, as it does on the screens.
fn changed_note(note: Str, was: Str, now: Str) -> List<Text> {
  if was == now { return [] }
  match (was.is_blank(), now.is_blank()) {
    (true, true) => []
    (true, false) => ["Added {note} {quoted(now)}"]
    (false, true) => ["Emptied {note}, which was {quoted(was)}"]
    (false, false) => ["Changed {note} from {quoted(was)} to {quoted(now)}"]
  }
}

// Evidence that was the same as the finding wasn't replaced.
fn replaced_notes(finished: Finished, replaced: [Notes]) -> List<Text> {
  var lines = List<Text>()
  for i, notes in replaced {
    option = isolated(finished.outline.options[i])
    if not notes.evidence.is_blank() and notes.evidence != finished.finding {
      lines.push("{option}: replaced the evidence, which was {quoted(notes.evidence)}")
    }

    if not notes.next_step.is_blank() {
      lines.push("{option}: emptied the next step, which was {quoted(notes.next_step)}")
    }
  }

  lines
}

fn describe_option(was: Str, now: Str) -> Text {
  if was == now { return "edited the description of {isolated(now)}" }
  "renamed the option {isolated(was)} to {isolated(now)}"
}

fn describe_addition(sheet: Sheet, added: Criterion) -> Text {
  text = "added the criterion {isolated(added.name)}, with a weight of {added.weight}"
  id = added.specialist_id else return text
  "{text}, for {wording.person(sheet, id)} to score"
}

fn differences(sheet: Sheet, was: Criterion, now: Criterion) -> List<Text> {
  var found = List<Text>()
  if was.name != now.name { found.push("renamed to {isolated(now.name)}") }
  if was.weight != now.weight { found.push("weight from {was.weight} to {now.weight}") }
  if was.guide != now.guide {
    found.push("{if now.guide.is_blank() { "no" } else { "new" }} wording for 0 and 10")
  }

  if was.specialist_id != now.specialist_id {
    specialist = now.specialist_id.map(id => wording.person(sheet, id)) else "nobody"
    found.push("assigned to {specialist}")
  }

  found
}

fn describe_score(rescore: Rescore) -> Text {
  (subject, now) = ("{isolated(rescore.criterion)} for {isolated(rescore.option)}", rescore.now)
  range = wording.range(now.low, now.high)
  was = rescore.was else return "scored {subject} as {range}"
  if (was.low, was.high) == (now.low, now.high) { return "edited the notes on {subject}" }
  verb = if was.low <= now.low and now.high <= was.high { "narrowed" } else { "changed" }
  "{verb} {subject} from {wording.range(was.low, was.high)} to {range}"
}

// What the history shows of the words that an edit or a finish replaces.
import calls { Edit }
import test_tabs
import server/scenarios { kill, start }
import ../share/figures { Cell, Criterion, Estimate, Option }
import ../share/plan { Investigation }
import ./criteria
import ./example
import ./investigations { Proposal }
import ./main { play }
import ./scores
import ./support/tabs { entry }
import ./support/team { Team, new_team, planning_team, team_with }
import ./worksheet { Topic }
import ./worksheets { Sheet }

with scenarios, test_tabs

test "a finish shows the notes that it replaced, even once their option has gone" {
  play(() => {
    team = team_with(5, ["Quotes"])
    _ = team.bob.send(team.noting("Delta", "Cost", "A guess", "Ask the carrier"))
    _ = team.bob.send(team.finishing("Quotes", [(7, 8), (7, 8)], "Three quotes are in"))
    finish = entry(team)
    expect finish == [
      "Bob finished “Quotes” (Cost for Delta and USB, 5 days).",
      "Three quotes are in",
      "Delta: 6–9 before, 7–8 after",
      "USB: 5–8 before, 7–8 after",
      "Delta: replaced the evidence, which was “A guess”",
      "Delta: emptied the next step, which was “Ask the carrier”",
    ]

    team.chief.send(team.removing_option("Delta"))
    kill()
    start([])
    expect entry(team, 2) == finish
  })
}

test "a finish lists no evidence that was the same as its finding, and no note that was blank" {
  play(() => {
    team = team_with(5, ["Quotes"])
    _ = team.bob.send(team.noting("Delta", "Cost", "Three quotes", "Haggle"))
    _ = team.bob.send(team.noting("USB", "Cost", "A guess", " "))
    _ = team.bob.send(team.finishing("Quotes", [(7, 8), (6, 6)], "Three quotes"))
    expect entry(team)[1..] == [
      "Three quotes",
      "Delta: 6–9 before, 7–8 after",
      "USB: 5–8 before, 6 after",
      "Delta: emptied the next step, which was “Haggle”",
      "USB: replaced the evidence, which was “A guess”",
      "Ruled out USB",
    ]
  })
}

test "a finish shows the example's notes, which no other entry has" {
  play(() => {
    var team = new_team()
    team.sheet_id = team.chief.send(Server.example.load())
    work = "Cut the power during 200 patches."
    team.chief.send(team.approving(work))
    _ = team.chief.send(team.finishing(work, [(7, 8)]))
    expect entry(team)[3..] == [
      "Delta patches: replaced the evidence, which was “It's untested.”",
      "Delta patches: emptied the next step, which was “{work}”",
      "Ruled out Installer's app",
    ]
  })
}

test "an edit of the question or its background shows whichever changed, before and after" {
  play(() => {
    team = planning_team()
    team.set_topic(Topic { question: "Other?" })
    expect entry(team)
      == ["Chief engineer changed the question from “How do we update it?” to “Other?”."]
    team.set_topic(Topic { question: "Other?", background: "Ten thousand units" })
    expect entry(team)
      == ["Chief engineer edited the background.", "Added the background “Ten thousand units”"]
    team.set_topic(Topic { question: "Other?" })
    expect entry(team) == [
      "Chief engineer edited the background.",
      "Emptied the background, which was “Ten thousand units”",
    ]
  })
}

test "narrowing a score doesn't hide that its evidence was emptied" {
  play(() => {
    team = planning_team()
    _ = team.ann.send(team.noting("Delta", "Recovery", "Bench test", "Cut power"))
    cell = team.cell("Delta", "Recovery")
    narrowed = Estimate { low: 4, high: 7, next_step: "Cut power" }
    change = Edit.of(team.figures().estimate(cell), narrowed)
    _ = team.ann.send(Server.scores.set(team.sheet_id, cell, change))
    expect entry(team) == [
      "Ann narrowed Recovery for Delta from 3–8 to 4–7.",
      "Emptied the evidence, which was “Bench test”",
    ]
  })
}

test "renaming an option doesn't hide a change to its description" {
  play(() => {
    team = planning_team()
    team.set_option("Slots", Option { name: "Slots", description: "Two images" })
    team.set_option("Slots", Option { name: "A/B", description: "Two banks" })
    expect entry(team) == [
      "Chief engineer renamed the option Slots to A/B.",
      "Changed the description from “Two images” to “Two banks”",
    ]
  })
}

test "a criterion's wording and a next step are shown too, and spaces count as empty" {
  play(() => {
    team = planning_team()
    for guide in ["10 is free", " "] {
      team.change_criterion("Cost", it => it = Criterion { ..it, guide, weight: it.weight + 1 })
    }

    expect entry(team) == [
      "Chief engineer changed Cost: weight from 21 to 22, no wording for 0 and 10.",
      "Emptied the wording for 0 and 10, which was “10 is free”",
    ]
    _ = team.bob.send(team.noting("USB", "Cost", " ", "Haggle"))
    expect entry(team) == ["Bob edited the notes on Cost for USB.", "Added the next step “Haggle”"]
  })
}

// ## Any edit
// This compares all of a worksheet's words before and after each save, whatever made it.

type Typing = keep | empty | retype
type Pick = Int where 0 <= it <= 1

// A Bool says whether the same save changes the name or a figure too.
type Save =
  | topic(Bool, Typing)
  | option(Pick, Bool, Typing)
  | criterion(Bool, Bool, Typing)
  | score(Pick, Bool, Typing, Typing)
  | terms(Bool, Bool)
  | finish(Bool)  // whether the finding is the evidence that the first score already has

type Saves = List<Save> where it.size <= 8

// No two texts that this makes are alike, or have one inside the other.
data Typist { count: Int = 0 }

fn Typist.write(edit self, typing: Typing, was: Str) -> Text {
  @count += 1
  match typing {
    :keep => was
    :empty => ""
    :retype => "<{@count}>"
  }
}

fn Typist.rename(edit self, is_renamed: Bool, was: Str) -> Text {
  @write(if is_renamed { :retype } else { :keep }, was)
}

// The picks are the options that the approved investigation covers, which is Bob's.
fn Typist.save(edit self, team: Team, save: Save) {
  sheet = team.sheet()
  quotes = sheet.plan.approved()[0]
  (id, option_ids, criterion_id) = (team.sheet_id, quotes.option_ids, quotes.criterion_id)
  match save {
    :topic(is_renamed, background) => team.set_topic(Topic {
      question: @rename(is_renamed, sheet.topic.question),
      background: @write(background, sheet.topic.background),
    })
    :option(pick, is_renamed, description) => {
      was = sheet.figures.options[option_ids[pick]]
      team.set_option(was.name, Option {
        name: @rename(is_renamed, was.name),
        description: @write(description, was.description),
      })
    }
    :criterion(is_renamed, is_reweighed, guide) => {
      was = sheet.figures.criteria[criterion_id]
      var now = Criterion { ..was, name: @rename(is_renamed, was.name) }
      now.guide = @write(guide, was.guide)
      if is_reweighed { now.weight += 1 }
      _ = team.chief.send(Server.criteria.update(id, criterion_id, Edit.of(was, now)))
    }
    :score(pick, is_moved, evidence, next_step) => {
      cell = Cell { option_id: option_ids[pick], criterion_id }
      was = sheet.figures.estimate(cell)
      now = Estimate {
        low: if is_moved { (was.low + 1) % 5 } else { was.low },
        high: was.high,
        evidence: @write(evidence, was.evidence),
        next_step: @write(next_step, was.next_step),
      }

      _ = team.bob.send(Server.scores.set(id, cell, Edit.of(was, now)))
    }
    :terms(is_reworded, is_longer) => {
      days = if is_longer { quotes.days + 1 } else { quotes.days }
      _ = team.bob.send(team.editing(quotes.work, @rename(is_reworded, quotes.work), days))
    }
    :finish(is_repeated) => {
      evidence = quotes.notes(sheet.figures)[0].evidence
      finding = @rename(evidence.is_empty() or not is_repeated, evidence)
      _ = team.bob.send(team.finishing(quotes.work, [(7, 8), (7, 8)], finding))
    }
  }
}

// Each name, and then each note, by where it is.
fn words_of(sheet: Sheet) -> (Map<Text, Text>, Map<Text, Text>) {
  var names = Map<Text, Text>(), notes = Map<Text, Text>()
  notes["question"] = sheet.topic.question
  notes["background"] = sheet.topic.background
  for id, it in sheet.figures.options {
    names[id] = it.name
    notes[id] = it.description
  }

  for id, it in sheet.figures.criteria {
    names[id] = it.name
    notes[id] = it.guide
  }

  for cell, it in sheet.figures.scores {
    notes["evidence {cell.option_id} {cell.criterion_id}"] = it.estimate.evidence
    notes["next step {cell.option_id} {cell.criterion_id}"] = it.estimate.next_step
  }

  for it in sheet.plan.open { names[it.id] = it.work }
  (names, notes)
}

fn changes(before: Map<Text, Text>, after: Map<Text, Text>) -> List<(Text, Text)> {
  before.map((place, was) => (copy was, after.get(place) else was)).filter(it => it.0 != it.1)
}

fn check_entries(saves: [Save]) {
  play(() => {
    team = team_with(200, ["Quotes"])
    var typist = Typist {}
    filling: List<Save> = [
      :topic(false, :retype),
      :option(0, false, :retype),
      :criterion(false, false, :retype),
      :score(0, false, :retype, :retype),
    ]
    for save in filling { typist.save(team, save) }
    for save in saves {
      before = team.sheet()
      typist.save(team, save)
      after = team.sheet()
      if after == before { continue }

      ((names, notes), (new_names, new_notes)) = (words_of(before), words_of(after))
      shown = entry(team).join("\n")
      changed = changes(names, new_names) + changes(notes, new_notes)
      for (was, now) in changed { expect shown.contains(was) and shown.contains(now) }
      expect shown.lower_ascii().count("emptied") == changed.count(it => it.1.is_empty())

      // Words that stayed are only shown if they're also a finding, or were replaced elsewhere.
      finding = if save is :finish(_) { after.plan.finished.last()?.finding } else { none }
      for _, note in notes {
        if note.is_empty() or note == finding or changed.any(it => it.0 == note) { continue }
        expect not shown.contains(note)
      }

      if save is :finish(_) { reopen(team, before.plan.approved()[0]) }
    }
  })
}

fn reopen(team: Team, finished: Investigation) {
  Investigation { work, days, criterion_id, option_ids, .. } = finished
  proposal = Proposal { work, days, criterion_id, option_ids }
  _ = team.bob.send(Server.investigations.propose(team.sheet_id, proposal))
  team.chief.send(team.approving(work))
}

test "an entry has all the words that its save changed, before and after, and no other notes" (
  saves: Saves,
) {
  set_time_limit(2m)
  check_entries(saves)
}

// Generated saves seldom try all of these.
test "each kind of note is shown when it's emptied, added or changed along with something else" {
  set_time_limit(2m)
  check_entries(
    [Typing.empty, :retype, :retype].flat_map(typing => [
      Save.topic(true, typing),
      :option(0, true, typing),
      :criterion(true, true, typing),
      :score(0, true, typing, typing),
    ]) + [Save.finish(true), :score(1, false, :keep, :retype), :finish(false), :terms(true, true)]
  )
}

// What the history shows of the words that an edit or a finish replaces.
import calls { Edit }
import test_tabs { css }
import server/scenarios { kill, start }
import ../share/figures { Estimate, Option }
import ./account { signed_in }
import ./budget { approving, team_with }
import ./finishing { finishing, noting }
import ./investigations { planning_team, remove_option }
import ./main { play }
import ./scores { Team }
import ./worksheet { Topic }
import ./example
import ./options
import ./worksheets

with scenarios, test_tabs

// The lines of an entry in the history. The newest is number 1.
fn entry(team: Team, number: Int = 1) -> List<Text> {
  tab = team.ann.open_tab(team.address("history"))
  lines = tab.texts(css(".history li:nth-child({number}) :is(p, small)"))
  tab.close()
  lines
}

fn set_topic(team: Team, topic: Topic) {
  was = team.chief.send(Server.worksheets.one(team.sheet_id)).topic
  _ = team.chief.send(Server.worksheets.set_topic(team.sheet_id, Edit.of(was, topic)))
}

fn set_option(team: Team, id: Text, option: Option) {
  change = Edit.of(team.figures().options[id], option)
  _ = team.chief.send(Server.options.update(team.sheet_id, id, change))
}

test "a finish shows the notes that it replaced, even once their option has gone" {
  play(() => {
    team = team_with(5, ["Quotes"])
    _ = team.bo.send(noting(team, "Delta", "Cost", "A guess", "Ask the carrier"))
    _ = team.bo.send(finishing(team, "Quotes", [(7, 8), (7, 8)], "Three quotes are in"))
    finish = entry(team)
    expect finish == [
      "Bob finished “Quotes” (Cost for Delta and USB, 5 days).",
      "Three quotes are in",
      "Delta: 6–9 before, 7–8 after",
      "USB: 5–8 before, 7–8 after",
      "Delta: replaced the evidence, which was “A guess”",
      "Delta: emptied the next step, which was “Ask the carrier”",
    ]

    remove_option(team, "Delta")
    kill()
    start([])
    expect entry(team, 2) == finish
  })
}

test "a finish shows the example's notes, which no other entry has" {
  play(() => {
    chief = signed_in("chief")
    team = Team { chief, ann: chief, bo: chief, sheet_id: chief.send(Server.example.load()) }
    work = "Cut the power during 200 patches."
    chief.send(approving(team, work))
    _ = chief.send(finishing(team, work, [(7, 8)]))
    expect entry(team)[3..] == [
      "Delta patches: replaced the evidence, which was “It's untested.”",
      "Delta patches: emptied the next step, which was “{work}”",
    ]
  })
}

test "an edit of the question or its background shows whichever changed, before and after" {
  play(() => {
    team = planning_team()
    set_topic(team, Topic { question: "Other?" })
    expect entry(team)
      == ["Chief engineer changed the question from “How do we update it?” to “Other?”."]
    set_topic(team, Topic { question: "Other?", background: "Ten thousand units" })
    expect entry(team)
      == ["Chief engineer edited the background.", "Added the background “Ten thousand units”"]
    set_topic(team, Topic { question: "Other?" })
    expect entry(team) == [
      "Chief engineer edited the background.",
      "Emptied the background, which was “Ten thousand units”",
    ]
  })
}

test "narrowing a score doesn't hide that its evidence was emptied" {
  play(() => {
    team = planning_team()
    _ = team.ann.send(noting(team, "Delta", "Recovery", "Bench test", "Cut power"))
    cell = team.cell("Delta", "Recovery")
    narrowed = Estimate { low: 4, high: 7, next_step: "Cut power" }
    change = Edit.of(team.figures().estimate(cell), narrowed)
    _ = team.ann.send(Server.scores.set(team.sheet_id, cell, change))
    expect entry(team) == [
      "Ann narrowed Recovery for Delta from 3–8 to 4–7.",
      "Emptied the evidence, which was “Bench test”",
    ]
  })
}

test "renaming an option doesn't hide a change to its description" {
  play(() => {
    team = planning_team()
    id = team.cell("Slots", "Cost").option_id
    set_option(team, id, Option { name: "Slots", description: "Two images" })
    set_option(team, id, Option { name: "A/B", description: "Two banks" })
    expect entry(team) == [
      "Chief engineer renamed the option Slots to A/B.",
      "Changed the description from “Two images” to “Two banks”",
    ]
  })
}

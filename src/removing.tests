// A removal, and the investigations that change while the chief engineer is being asked about it.
import test_tabs { css }
import server/scenarios { wait }
import ../share/figures { Option }
import ../share/plan { Investigation }
import ./main { play }
import ./support/clients { invited }
import ./support/tabs { entry }
import ./support/team { Team, planning_team, team_with }

with scenarios, test_tabs

// What she's told when her page stops her, and when the server does.
const page_s_refusal = "That wasn't saved, because this has changed since you opened it."
const server_s_refusal = "That didn't go through, because this has changed since you saw it."

test "a removal doesn't cancel an investigation that was proposed after she was asked" {
  play(() => {
    team = planning_team()
    tab = team.chief.open_tab(team.address("setup"))
    tab.click("Remove Slots")
    expect tab.is_visible("Its 2 scores will be removed too.")
    _ = team.ann.send(team.proposing("Soak test", "Recovery", ["Slots"], 3))
    wait(each(0s, 5s))  // Her page may have heard of it, or not.
    tab.click("Remove")
    expect tab.texts(css(".options strong")) == ["Slots", "Delta", "USB"]
    expect team.open_names() == ["Power cuts", "Quotes", "Field trial", "Soak test"]
    expect tab.has_text(css("#notices"), "so nothing was removed")

    tab.click("Remove Slots")
    expect tab.is_visible("Its 2 scores will be removed too. This cancels 1 open investigation.")
    _ = team.ann.send(team.editing("Field trial", "Field trial", 4))
    wait(5s)
    tab.click("Remove")
    expect tab.texts(css(".options strong")) == ["Delta", "USB"]
    expect team.open_names() == ["Power cuts", "Quotes", "Field trial"]
  })
}

test "a removal doesn't cancel an investigation that was approved after she was asked" {
  play(() => {
    (team, (other_chief, _)) = (team_with(5), invited("Cy", :chief))
    (tab, figures) = (team.chief.open_tab(team.address("setup")), team.figures())
    tab.click("Remove Cost")
    expect tab.is_visible("Its 3 scores will be removed too. This cancels 1 open investigation.")
    other_chief.send(team.approving("Quotes"))
    wait(each(0s, 5s))
    tab.click("Remove")
    expect team.figures() == figures and team.open_names().has("Quotes")
    expect tab.has_text(css("#notices"), "so nothing was removed")
  })
}

test "an investigation that has lost its other option meanwhile stops a removal too" {
  play(() => {
    team = planning_team()
    tab = team.chief.open_tab(team.address("setup"))
    tab.click("Remove Delta")
    team.chief.send(team.removing_option("USB"))
    wait(5s)
    tab.click("Remove")
    expect team.open_names() == ["Power cuts", "Quotes"]
  })
}

test "a score that changes while she's asked stops a removal, and her next press goes through" {
  play(() => {
    team = planning_team()
    tab = team.chief.open_tab(team.address("setup"))
    tab.click("Remove Slots")
    team.score("Slots", "Recovery", 8, 9)
    _ = team.ann.send(team.proposing("Soak test", "Recovery", ["Slots"], 3))
    (pause, refusal) = each((5s, page_s_refusal), (0s, server_s_refusal))
    wait(pause)
    tab.click("Remove")
    expect tab.texts(css(".options strong")) == ["Slots", "Delta", "USB"]
    expect tab.has_text(css("#notices"), refusal)

    tab.click("Remove Slots")
    expect tab.is_visible("Its 2 scores will be removed too. This cancels 1 open investigation.")
    tab.click("Remove")
    expect entry(team) == [
      "Chief engineer removed the option Slots.",
      "This cancelled “Soak test” (Recovery for Slots, 3 days).",
      "Brought back USB",
    ]
  })
}

// The question only counts the scores, so it wouldn't tell her of this.
test "a score that changed under her eyes before she was asked stops her first press too" {
  play(() => {
    (team, name) = (planning_team(), each("Slots", "Recovery"))
    tab = team.chief.open_tab(team.address("setup"))
    team.score("Slots", "Recovery", 8, 9)
    wait(5s)
    for is_stopped in [true, false] {
      tab.click("Remove {name}")
      tab.click("Remove")
      expect tab.is_visible("Remove {name}") == is_stopped
      if is_stopped { expect tab.has_text(css("#notices"), page_s_refusal) }
    }
  })
}

test "an option or a criterion that's renamed while she's asked isn't removed" {
  play(() => {
    team = planning_team()
    late = each(team.removing_option("Slots"), team.removing_criterion("Cost"))
    team.set_option("Slots", Option { name: "A/B" })
    team.change_criterion("Cost", it => it.name = "Price")
    expect team.chief.send(late) fails e and e.message.starts_with(server_s_refusal)
  })
}

test "removing what has already gone succeeds, and adds nothing to the history" {
  play(() => {
    team = planning_team()
    removal = each(team.removing_option("USB"), team.removing_criterion("Cost"))
    for _ in 0..2 { team.chief.send(removal) }
    expect entry(team, 2) == ["Ann proposed “Field trial” (Recovery for USB, 5 days)."]
  })
}

// ## Whatever happens meanwhile

table Row  | title: Str {
  slots    | "Slots"
  delta    | "Delta"
  usb      | "USB"
  recovery | "Recovery"
  cost     | "Cost"
}

type Action = propose | reword | lengthen | approve | cancel

// This picks an open investigation, or for `propose`, a score that's in none.
type Pick = Int where 0 <= it <= 3
type Steps = List<(Action, Pick)> where it.size <= 3

fn act(team: Team, action: Action, pick: Pick, new_work: Str) {
  (figures, plan) = (team.figures(), team.plan())
  if action is :propose {
    free = figures.scores.keys().filter(cell => plan.covering(cell) is none)
    if free.is_empty() { return }
    cell = free[pick % free.size]
    (criterion, option) = (figures.criteria[cell.criterion_id], figures.options[cell.option_id])
    call = team.proposing(new_work, criterion.name, [option.name], 3)
    _ = team.specialist(criterion.name).send(call)
  } else if not plan.open.is_empty() {
    picked = plan.open[pick % plan.open.size]
    (work, days) = (picked.work, picked.days)
    specialist = team.specialist(figures.criteria[picked.criterion_id].name)
    match action {
      :reword => _ = specialist.send(team.editing(work, new_work, days))
      :lengthen => _ = specialist.send(team.editing(work, work, days + 1))
      :approve if picked.due is none => team.chief.send(team.approving(work))
      else => team.chief.send(team.cancelling(work))
    }
  }
}

// The open investigations that need this option or criterion, going by their names.
fn at_stake(team: Team, row: Row) -> List<Investigation> {
  figures = team.figures()
  team.plan().open.filter(it => {
    outline = it.outline(figures)
    outline.criterion == row.title or outline.options == [row.title]
  })
}

// Her page is open all along, and what happens before she presses Remove mustn't stop her.
fn check_removal(row: Row, earlier: [(Action, Pick)], meanwhile: [(Action, Pick)]) {
  play(() => {
    team = team_with(100)
    tab = team.chief.open_tab(team.address("setup"))
    for i, (action, pick) in earlier { act(team, action, pick, "Earlier {i}") }
    wait(5s)
    asked_about = at_stake(team, row)
    tab.click("Remove {row.title}")
    warning = if asked_about.is_empty() { "cancels" } else { "cancels {asked_about.size} open" }
    expect tab.has_text(css("dialog"), warning) == not asked_about.is_empty()

    for i, (action, pick) in meanwhile { act(team, action, pick, "Later {i}") }
    wait(5s)
    (before, is_as_asked) = (team.plan(), at_stake(team, row) == asked_about)
    tab.click("Remove")
    still_open = team.open_names()
    gone = before.open.filter(it => not still_open.has(it.work))
    expect gone == if is_as_asked { asked_about } else { [] }
    expect tab.is_visible("Remove {row.title}") == not is_as_asked
  })
}

test "a removal goes ahead just when what it cancels is exactly what she was asked about" (
  row: Row,
  earlier: Steps,
  meanwhile: Steps,
) {
  set_time_limit(2m)
  check_removal(row, earlier, meanwhile)
}

// Power cuts is the first investigation, and Recovery of Slots is the first score that's in none.
test "each kind of change stops only the removals that it bears on, and only once she's asked" {
  set_time_limit(2m)
  steps: Steps = [(each(Action.propose, :reword, :lengthen, :approve, :cancel), 0)]
  row = each(Row.slots, :delta, :recovery)
  if each(true, false) { check_removal(row, steps, []) } else { check_removal(row, [], steps) }
}

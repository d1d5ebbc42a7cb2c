// A team at work on a worksheet, for any scene to use. Every method works on any worksheet, and
// finds its options, criteria and investigations by the names that they have now.
//
// A method whose name ends in -ing returns a call, made from the worksheet as it is now. A test can
// send that later, or from the wrong person. Any other change is made at once, by the right person.
import calls { Edit, ExportCall, Seen }
import time
import server/scenarios { TestClient }
import ../../share/figures { Cell, Criterion, Estimate, Figures, Option }
import ../../share/plan { Budget, Investigation, Plan, Range, Terms }
import ../../share/removal { Removal, Target }
import ../budget
import ../choice
import ../criteria
import ../finishing
import ../investigations { Proposal }
import ../options
import ../removing
import ../scores
import ../worksheet { Basis, Topic }
import ../worksheets { Sheet }
import ./clients { id_of, invited, signed_in }

pub data Team {
  chief: TestClient,
  ann: TestClient,
  bob: TestClient,
  chief_id: Text,
  ann_id: Text,
  bob_id: Text,
  sheet_id: Text,
}

// ## Worksheets to start from

// Starts an empty worksheet, and returns its id.
pub fn new_sheet(chief: TestClient, question: Str = "Which radio?") -> Text {
  chief.send(Server.worksheets.start(Topic { question }))
}

// Ann and Bob each score one criterion, which is given by its name and its weight.
fn Team.new(question: Str, option_names: [Str], ann_s: (Str, Int), bob_s: (Str, Int)) -> Team {
  (chief, (ann, ann_id), (bob, bob_id)) = (signed_in("chief"), invited("Ann"), invited("Bob"))
  sheet_id = new_sheet(chief, question: question)
  for name in option_names {
    _ = chief.send(Server.options.add(sheet_id, Option { name }))
  }

  for ((name, weight), specialist_id) in [(ann_s, copy ann_id), (bob_s, copy bob_id)] {
    _ = chief.send(Server.criteria.add(sheet_id, Criterion { name, weight, specialist_id }))
  }

  Team { chief, ann, bob, chief_id: id_of(chief, "chief"), ann_id, bob_id, sheet_id }
}

// A choice of radio, with no scores.
pub fn new_team() -> Team {
  Team("Which radio?", ["LoRa", "LTE", "Wi-Fi"], ("Cost", 3), ("Range", 5))
}

// The same with scores. LoRa could total 32–62 and LTE 44–60. Wi-Fi's 20–42 rules it out.
pub fn scored_team() -> Team {
  team = new_team()
  team.score("LoRa", "Cost", 4, 9)
  team.score("LoRa", "Range", 4, 7)
  team.score("LTE", "Cost", 3, 5)
  team.score("LTE", "Range", 7, 9)
  team.score("Wi-Fi", "Cost", 5, 9)
  team.score("Wi-Fi", "Range", 1, 3)
  team
}

// A choice of how to update a device, with three proposals and no budget. Slots could total
// 290–410, Delta 210–420 and USB 160–310.
pub fn planning_team() -> Team {
  team = Team("How do we update it?", ["Slots", "Delta", "USB"], ("Recovery", 30), ("Cost", 20))
  team.score("Slots", "Recovery", 7, 9)
  team.score("Slots", "Cost", 4, 7)
  team.score("Delta", "Recovery", 3, 8)
  team.score("Delta", "Cost", 6, 9)
  team.score("USB", "Recovery", 2, 5)
  team.score("USB", "Cost", 5, 8)
  _ = team.ann.send(team.proposing("Power cuts", "Recovery", ["Delta"], 6))
  _ = team.bob.send(team.proposing("Quotes", "Cost", ["Delta", "USB"], 5))
  _ = team.ann.send(team.proposing("Field trial", "Recovery", ["USB"], 5))
  team
}

// The same with this budget, and these proposals approved.
pub fn team_with(days: Int, approved: [Str] = []) -> Team {
  team = planning_team()
  _ = team.chief.send(team.budgeting(days))
  for work in approved { team.chief.send(team.approving(work)) }
  team
}

// The same people, on a new worksheet that's copied from this one. Its question is "Still?".
pub fn Team.on_a_copy(self) -> Team {
  starting = Server.worksheets.start(Topic { question: "Still?" }, @sheet_id)
  Team { ..self, sheet_id: @chief.send(starting) }
}

// ## Reading

pub fn Team.address(self, tab: Str) -> Text { "/worksheets/{@sheet_id}?tab={tab}" }
pub fn Team.sheet(self) -> Sheet { @chief.send(Server.worksheets.one(@sheet_id)) }
pub fn Team.figures(self) -> Figures { @sheet().figures }
pub fn Team.plan(self) -> Plan { @sheet().plan }

pub fn Team.option_id(self, name: Str) -> Text { option_id_in(@figures(), name) }
pub fn Team.criterion_id(self, name: Str) -> Text { criterion_id_in(@figures(), name) }

pub fn Team.cell(self, option: Str, criterion: Str) -> Cell {
  cell_in(@figures(), option, criterion)
}

fn option_id_in(figures: Figures, name: Str) -> Text {
  figures.options.filter((_, it) => it.name == name).keys().first()
    else panic("no option has that name")
}

fn criterion_id_in(figures: Figures, name: Str) -> Text {
  figures.criteria.filter((_, it) => it.name == name).keys().first()
    else panic("no criterion has that name")
}

fn cell_in(figures: Figures, option: Str, criterion: Str) -> Cell {
  Cell {
    option_id: option_id_in(figures, option),
    criterion_id: criterion_id_in(figures, criterion),
  }
}

// Whoever has this criterion now.
pub fn Team.specialist(self, criterion: Str) -> TestClient {
  figures = @figures()
  id = figures.criteria[criterion_id_in(figures, criterion)].specialist_id
  if id == @ann_id { return @ann }
  if id == @bob_id { return @bob }
  if id == @chief_id { return @chief }
  panic("none of the three has that criterion")
}

pub fn Team.open_one(self, work: Str) -> Investigation {
  @plan().open.first_where(it => it.work == work) else panic("it isn't open")
}

pub fn Team.open_names(self) -> List<Text> { @plan().open.map(it => Text(it.work)) }

pub fn Team.approved_names(self) -> List<Text> { @plan().approved().map(it => Text(it.work)) }

// ## Setting up

pub fn Team.set_topic(self, topic: Topic) {
  _ = @chief.send(Server.worksheets.set_topic(@sheet_id, Edit.of(@sheet().topic, topic)))
}

pub fn Team.set_option(self, name: Str, option: Option) {
  id = @option_id(name)
  _ = @chief.send(Server.options.update(@sheet_id, id, Edit.of(@figures().options[id], option)))
}

pub fn Team.change_criterion(self, name: Str, make_edit: fn(edit Criterion)) {
  id = @criterion_id(name)
  saved = copy @figures().criteria[id]
  var changed = copy saved
  make_edit(edit changed)
  _ = @chief.send(Server.criteria.update(@sheet_id, id, Edit.of(saved, changed)))
}

pub fn Team.hand_over(self, criterion: Str, person: Str) {
  id = id_of(@chief, person)
  @change_criterion(criterion, it => it.specialist_id = id)
}

pub fn Team.removing_option(self, name: Str) -> ExportCall<()> {
  @removing(:option(@option_id(name)))
}

pub fn Team.removing_criterion(self, name: Str) -> ExportCall<()> {
  @removing(:criterion(@criterion_id(name)))
}

fn Team.removing(self, target: Target) -> ExportCall<()> {
  sheet = @sheet()
  Server.removing.remove(@sheet_id, Seen.of(Removal(target, sheet.figures, sheet.plan)))
}

// ## Scores

// The score is left with no notes.
pub fn Team.scoring(
  self,
  option: Str,
  criterion: Str,
  low: Int,
  high: Int,
) -> ExportCall<Estimate> {
  figures = @figures()
  cell = cell_in(figures, option, criterion)
  Server.scores.set(@sheet_id, cell, Edit.of(figures.estimate(cell), Estimate { low, high }))
}

pub fn Team.score(self, option: Str, criterion: Str, low: Int, high: Int) {
  _ = @specialist(criterion).send(@scoring(option, criterion, low, high))
}

// The score keeps its range.
pub fn Team.noting(
  self,
  option: Str,
  criterion: Str,
  evidence: Str,
  next_step: Str = "",
) -> ExportCall<Estimate> {
  cell = @cell(option, criterion)
  was = @figures().estimate(cell)
  Server.scores.set(@sheet_id, cell, Edit.of(was, Estimate { ..was, evidence, next_step }))
}

// ## Investigations

pub fn Team.proposing(
  self,
  work: Str,
  criterion: Str,
  option_names: [Str],
  days: Int,
) -> ExportCall<Text> {
  figures = @figures()
  Server.investigations.propose(@sheet_id, Proposal {
    work,
    days,
    criterion_id: criterion_id_in(figures, criterion),
    option_ids: option_names.map(name => option_id_in(figures, name)),
  })
}

pub fn Team.editing(self, work: Str, new_work: Str, days: Int) -> ExportCall<Terms> {
  shown = @open_one(work)
  change = Edit.of(shown.terms(), Terms { work: new_work, days })
  Server.investigations.update(@sheet_id, shown.id, change)
}

pub fn Team.withdrawing(self, work: Str) -> ExportCall<()> {
  Server.investigations.withdraw(@sheet_id, @open_one(work).id)
}

pub fn Team.cancelling(self, work: Str) -> ExportCall<()> {
  Server.investigations.cancel(@sheet_id, Seen.of(@open_one(work)))
}

pub fn Team.budgeting(self, days: Int) -> ExportCall<Budget> {
  Server.budget.set(@sheet_id, Edit.of(@plan().budget, Budget.of(days) else never))
}

// A scene starts on the 1st.
pub fn march(day: Int) -> time.Date { time.Date.of(2027, 3, day) else never }

pub fn Team.approving(self, work: Str, due: time.Date = march(8)) -> ExportCall<()> {
  Server.budget.approve(@sheet_id, Seen.of(@open_one(work)), due)
}

// `results` has a low and a high for each score that it covers.
pub fn Team.finishing(
  self,
  work: Str,
  results: [(Int, Int)],
  finding: Str = "It held up.",
) -> ExportCall<List<Range>> {
  (investigation, figures) = (@open_one(work), @figures())
  after = List.filled_by(results.size, i => Range {
    option_id: investigation.option_ids[i],
    low: results[i].0,
    high: results[i].1,
  })

  change = Edit.of(investigation.ranges(figures), after)
  seen = Seen.of(investigation.notes(figures))
  Server.finishing.finish(@sheet_id, investigation.id, seen, change, finding)
}

// ## Choosing or deleting

pub fn Team.choosing(self, option: Str) -> ExportCall<()> {
  Server.choice.make(@sheet_id, @seen_now(), @option_id(option), "It reaches.")
}

pub fn Team.deleting(self) -> ExportCall<()> { Server.worksheets.delete(@sheet_id, @seen_now()) }

fn Team.seen_now(self) -> Seen<Basis> {
  Sheet { topic, figures, plan, .. } = @sheet()
  Seen.of(Basis { topic, figures, plan: plan.digest() })
}

// A worked example, for a chief engineer who is new to the app. Its criteria are all assigned to
// her, since nobody may give a score in someone else's name.
import server/backend { Tx }
import ../share/figures {
  Cell, Criterion, Estimate, Figures, Mark, Name, Note, Option, Score, Weight,
}
import ../share/plan { Investigation, Plan }
import ./access
import ./history
import ./soundness
import ./state { State }
import ./worksheet { Topic, Worksheet }

// Returns the new worksheet's id.
export mutation load(edit db: State, edit tx: Tx) -> Text {
  access.check_is_chief(tx)
  figures = figures_by(tx.user_id, tx.now)
  plan = Plan { budget: 10, open: proposals() }

  // A proof can't work out the keys of the names below, so it relies on this test.
  if not soundness.figures_pass(figures) or not soundness.plan_passes(plan, figures) {
    panic("the example's tables make a sound worksheet")
  }

  history.begin(edit db, edit tx, Worksheet { topic, started: tx.now, figures, plan })
}

fn figures_by(user_id: Str, now: Moment) -> Figures {
  claim every cell, score in result.scores {
    score.scorer_id == user_id and result.criteria.get(cell.criterion_id)?.specialist_id == user_id
  }

  claim every _, criterion in result.criteria { criterion.specialist_id == user_id }

  var figures = Figures {}
  for design in Design.all {
    figures.options[design.name] = Option { name: design.title, description: design.description }
  }

  for concern in Concern.all {
    figures.criteria[concern.name] = Criterion {
      name: concern.title,
      weight: concern.weight,
      guide: concern.guide,
      specialist_id: user_id,
    }

    for design in Design.all {
      estimate = estimate_of(design, concern) else continue
      cell = Cell { option_id: design.name, criterion_id: concern.name }
      figures.scores[cell] = Score { estimate, scorer_id: user_id, given: now }
    }
  }

  figures
}

fn proposals() -> List<Investigation> {
  claim every it in result { it.due is none }

  [
    proposal("Cut the power during 200 patches.", 6, :recovery, [:delta]),
    proposal("Read the vendor's audit report.", 3, :security, [:managed]),
    proposal("Get quotes for data and fees at 20,000 units.", 4, :running, [
      :slots, :delta, :managed,
    ]),
  ]
}

fn proposal(work: Str, days: Int, concern: Concern, designs: [Design]) -> Investigation {
  option_ids = designs.map(design => Text(design.name))
  Investigation { id: concern.name, work, days, criterion_id: concern.name, option_ids }
}

const topic = Topic {
  question: "Example: how should we deliver updates to the sensor?",
  background: "We ship 20,000 cellular sensors next spring, and most will be hard to reach. The flash layout has to be fixed before the next board spin.",
}

table Design | title: Str        | description: Str {
  slots      | "A/B images"      | "Two full firmware slots, and a bootloader that rolls back."
  delta      | "Delta patches"   | "Send only what changed, and patch it in place."
  managed    | "Managed service" | "A vendor's agent and cloud, for a fee per device."
  phone      | "Installer's app" | "A phone downloads the image and passes it on by Bluetooth."
  usb        | "USB on site"     | "A technician flashes each unit at its yearly service."
}

table Concern | title: Str      | weight: Weight | guide: Str {
  recovery    | "Recovery"      | 30             | "0: a failed update bricks it. 10: it always rolls back."
  security    | "Security"      | 25             | "0: fixes take a year. 10: signed fixes reach everyone in a day."
  running     | "Running cost"  | 20             | "0: over $5 a unit each year. 10: next to nothing."
  schedule    | "Time to ship"  | 15             | "0: over six months of work. 10: it's ready now."
  hardware    | "Hardware cost" | 10             | "0: adds $2 a unit. 10: needs no new parts."
}

table estimate_of(design: Design, concern: Concern) -> Estimate? {
  :slots   | :recovery => range(9, 10, "It survived 500 power cuts on the bench.")
  :slots   | :security => range(7, 8)
  :slots   | :running  => range(3, 5, "Each release is 900 KB.", "Get the carrier's bulk rate.")
  :slots   | :schedule => range(6, 8, "", "Port the bootloader to our board.")
  :slots   | :hardware => range(4, 4, "The larger flash chip is quoted at $1.20.")
  :delta   | :recovery => range(4, 8, "It's untested.", "Cut the power during 200 patches.")
  :delta   | :security => range(7, 8)
  :delta   | :running  => range(8, 10, "", "Diff our last six releases.")
  :delta   | :schedule => range(3, 6, "", "Try the patch library for two days.")
  :delta   | :hardware => range(8, 9)
  :managed | :recovery => range(7, 9, "", "Call two of the vendor's customers.")
  :managed | :security => range(5, 9, "They'd hold our signing keys.", "Read their audit report.")
  :managed | :running  => range(4, 7, "", "Ask for a quote at 20,000 units.")
  :managed | :schedule => range(8, 9)
  :managed | :hardware => none
  :phone   | :recovery => range(3, 5, "", "Walk out of range during a transfer.")
  :phone   | :security => range(3, 6, "", "Ask installers how often they visit.")
  :phone   | :running  => range(10, 10, "It uses the installer's data plan.")
  :phone   | :schedule => range(4, 5)
  :phone   | :hardware => range(7, 8)
  :usb     | :recovery => range(5, 6)
  :usb     | :security => range(4, 5, "A fix would wait for the next visit.")
  :usb     | :running  => range(2, 3)
  :usb     | :schedule => range(9, 10)
  :usb     | :hardware => range(9, 10)
}

fn range(low: Mark, high: Mark, evidence: Str = "", next_step: Str = "") -> Estimate {
  Estimate { low, high, evidence, next_step }
}

// A choice of how to update a device, with three proposals, for any test to use. Each
// investigation's id is what it will do.
import ./figures { Figures, figures_of }

pub fn update_figures() -> Figures {
  figures_of(
    ["Slots", "Delta", "USB"],
    [("Recovery", 30, ["7-9", "3-8", "2-5"]), ("Cost", 20, ["4-7", "6-9", "5-8"])],
  )
}

pub fn proposal(work: Str, criterion_id: Str, option_ids: List<Text>, days: Int) -> Investigation {
  Investigation { id: work, work, days, criterion_id, option_ids }
}

pub fn update_proposals() -> List<Investigation> {
  [
    proposal("Power cuts", "Recovery", ["Delta"], 6),
    proposal("Quotes", "Cost", ["Delta", "USB"], 5),
    proposal("Field trial", "Recovery", ["USB"], 5),
  ]
}

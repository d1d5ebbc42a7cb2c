// Reading what a worksheet's tabs show.
import test_tabs { BrowserTab, css }
import ./team { Team }

// The texts in one column of the open investigations, where the first is 1.
pub fn column(tab: BrowserTab, number: Int, part: Str = "") -> List<Text> {
  tab.texts(css(".investigations td:nth-child({number}) {part}"))
}

// Gives the suggestion's days and worth, what's in it, and what it could rule out.
pub fn suggestion_in(tab: BrowserTab) -> Text {
  parts = tab.texts(css(".suggestion :is(h3, li, .losers)"))
  parts
    .map(it => Text(it.cut_text(" (").0))
    .join(" | ")
    .replace("With what's already approved, this ", "")
}

// The lines of an entry in the history, and then its badges. The newest is number 1.
pub fn entry(team: Team, number: Int = 1) -> List<Text> {
  tab = team.ann.open_tab(team.address("history"))
  lines = tab.texts(css(".history li:nth-child({number}) :is(p, small, .badge)"))
  tab.close()
  lines
}

// Whom Setup shows as scoring each criterion, with any mark beside her.
pub fn scored_by(team: Team) -> List<Text> {
  team.chief.open_tab(team.address("setup")).texts(css(".criteria td:nth-child(4)"))
}

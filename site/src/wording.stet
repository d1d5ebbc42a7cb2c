// Names and figures, as the screens write them. Whatever was typed comes back isolated, so it can
// go in a sentence.
import ../../share/figures { Cell, Figures }
import ../../share/plan { Finished, Outline }
import ../../share/typed { isolated, quoted }
import ../../src/worksheets { Sheet }

// The name of a criterion's specialist or a score's author.
pub fn person(sheet: Sheet, user_id: Text?) -> Text { isolated(bare_name(sheet, user_id)) }

// This isn't isolated, so that it can be sorted by, or cut to initials.
pub fn bare_name(sheet: Sheet, user_id: Text?) -> Text {
  id = user_id else return "Nobody yet"
  sheet.names.get(id) else "Someone who has left"
}

// Gives "3–7", or just "5" for a figure that's known exactly.
pub fn range(low: Int, high: Int) -> Text {
  if low == high { low.with_commas() } else { "{low.with_commas()}–{high.with_commas()}" }
}

pub fn option(figures: Figures, id: Str) -> Text { isolated(figures.option_name(id)) }

// Gives "Cost for LoRa".
pub fn cell(figures: Figures, cell: Cell) -> Text {
  criterion = figures.criteria.get(cell.criterion_id)?.name else ""
  "{isolated(criterion)} for {option(figures, cell.option_id)}"
}

pub fn days(count: Int) -> Text { count.with_noun("day", "days") }

// Gives "LoRa, LTE and Wi-Fi".
pub fn all_of(typed_names: [Text]) -> Text {
  names = typed_names.map(name => isolated(name))
  if names.size < 2 { return names.join("") }
  "{names[..names.size - 1].join(", ")} and {names[names.size - 1]}"
}

// Names these options, or says "Nothing" if there are none.
pub fn options(figures: Figures, ids: [Text]) -> Text {
  if ids.is_empty() { "Nothing" } else { all_of(ids.map(id => figures.option_name(id))) }
}

// Gives "Cost for LoRa and LTE".
pub fn covered(outline: Outline) -> Text {
  "{isolated(outline.criterion)} for {all_of(outline.options)}"
}

// Gives "“Get quotes” (Cost for LoRa and LTE, 5 days)".
pub fn investigation(outline: Outline) -> Text {
  "{quoted(outline.work)} ({covered(outline)}, {days(outline.days)})"
}

// Gives "LoRa: 3–8 before, 6–7 after" for each score that it covered.
pub fn results(finished: Finished) -> List<Text> {
  Finished { outline, before, after, .. } = finished
  List.filled_by(outline.options.size, i => {
    (was, now) = (range(before[i].low, before[i].high), range(after[i].low, after[i].high))
    "{isolated(outline.options[i])}: {was} before, {now} after"
  })
}

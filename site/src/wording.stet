// Names and figures, as the screens write them.
import ../../share/figures { Cell, Figures }
import ../../share/plan { Finished, Outline }
import ../../src/worksheets { Sheet }

// The name of a criterion's specialist or a score's author.
pub fn person(sheet: Sheet, user_id: Text?) -> Text {
  id = user_id else return "Nobody yet"
  sheet.names.get(id) else "Someone who has left"
}

// Gives "3–7", or just "5" for a figure that's known exactly.
pub fn range(low: Int, high: Int) -> Text {
  if low == high { low.with_commas() } else { "{low.with_commas()}–{high.with_commas()}" }
}

// Gives "Cost for LoRa".
pub fn cell(figures: Figures, cell: Cell) -> Text {
  criterion = figures.criteria.get(cell.criterion_id)?.name else ""
  "{criterion} for {figures.option_name(cell.option_id)}"
}

pub fn days(count: Int) -> Text { count.with_noun("day", "days") }

// Gives "LoRa, LTE and Wi-Fi".
pub fn all_of(names: [Text]) -> Text {
  if names.size < 2 { return names.join("") }
  "{names[..names.size - 1].join(", ")} and {names[names.size - 1]}"
}

// Names these options, or says "Nothing" if there are none.
pub fn options(figures: Figures, ids: [Text]) -> Text {
  if ids.is_empty() { "Nothing" } else { all_of(ids.map(id => figures.option_name(id))) }
}

// Gives "Cost for LoRa and LTE".
pub fn covered(outline: Outline) -> Text { "{outline.criterion} for {all_of(outline.options)}" }

// Gives "“Get quotes” (Cost for LoRa and LTE, 5 days)".
pub fn investigation(outline: Outline) -> Text {
  // A character that sets the direction of text could otherwise draw the days backward.
  var work = ""
  for c in outline.work.chars {
    if c is not '\u{202a}'..='\u{202e}' | '\u{2066}'..='\u{2069}' { work.push_char(c) }
  }

  "“{work}” ({covered(outline)}, {days(outline.days)})"
}

// Gives "LoRa: 3–8 before, 6–7 after" for each score that it covered.
pub fn results(finished: Finished) -> List<Text> {
  Finished { outline, before, after, .. } = finished
  List.filled_by(outline.options.size, i => {
    (was, now) = (range(before[i].low, before[i].high), range(after[i].low, after[i].high))
    "{outline.options[i]}: {was} before, {now} after"
  })
}

// Names and figures, as the screens write them.
import ../../src/worksheets { Sheet }

// The name of a criterion's specialist or a score's author.
pub fn person(sheet: Sheet, user_id: Text?) -> Text {
  id = user_id else return "Nobody yet"
  sheet.names.get(id) else "Someone who has left"
}

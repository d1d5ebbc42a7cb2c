// What the page sends back with a final choice or a deletion.
import ../../src/worksheet { Basis }
import ../../src/worksheets { Sheet }

// The server compares this with its own `Worksheet.basis`.
pub fn basis_of(sheet: Sheet) -> Basis {
  Basis { topic: sheet.topic, figures: sheet.figures, plan: sheet.plan.digest() }
}

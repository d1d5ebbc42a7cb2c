// Who may see and do what. Queries and mutations get their rows from these functions, and don't
// test the user themselves.

import calls
import server/backend { Tx, User }
import ../share/figures { Cell, Criterion }
import ./roles { Role }
import ./state { State }
import ./worksheet { Worksheet }

pub fn is_chief(user: User) -> Bool { user.role >= Role.chief.rank() }

// Being the chief engineer makes no difference to this.
pub fn may_score(user_id: Str, criterion: Criterion) -> Bool { criterion.specialist_id == user_id }

// ## Reading
// Everyone who is signed in was invited to the team, and may read every worksheet.

// Gives each worksheet with its id, newest first.
pub fn worksheets(db: State, _user: User) -> List<(Text, Worksheet)> {
  db.worksheets.all().reversed().map(row => (row.key(), row.value()))
}

pub fn worksheet(db: State, _user: User, id: Str) -> Worksheet { find(db, id) }

// Everyone's name, by user id. Email addresses are only in people.stet.
pub fn names(db: State, _user: User) -> Map<Text, Text> {
  Map.of_pairs(db.names.all().map(row => (row.key(), Text(row.value()))))
}

fn find(db: State, id: Str) -> Worksheet {
  db.worksheets.get(id)
    else fail calls.not_found("There's no such worksheet. It may have been deleted.")
}

// ## Changing

pub fn check_is_chief(tx: Tx) {
  if tx.role < Role.chief.rank() { fail calls.forbidden("Only the chief engineer can do that.") }
}

// Returns a worksheet whose question, options or criteria the caller is about to change.
pub fn worksheet_to_lead(db: State, tx: Tx, id: Str) -> Worksheet {
  check_is_chief(tx)
  find(db, id)
}

// Returns a worksheet in which the caller is about to give this score.
pub fn worksheet_to_score(db: State, tx: Tx, id: Str, cell: Cell) -> Worksheet {
  // The rules would all hold if every score were refused, so this claims exactly when one isn't.
  claim succeeds
    == (db.worksheets.row(id) is some(saved)
      and saved.figures.options.has(cell.option_id)
      and saved.figures.criteria.get(cell.criterion_id) is some(assigned)
      and assigned.specialist_id == tx.user_id)

  sheet = find(db, id)
  _ = sheet.option(cell.option_id)
  criterion = sheet.criterion(cell.criterion_id)
  if not may_score(tx.user_id, criterion) {
    fail calls.forbidden("{criterion.name} isn't assigned to you, so you can't change its scores.")
  }

  sheet
}

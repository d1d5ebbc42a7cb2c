// Who may see and do what. Queries and mutations get their rows from these functions, and don't
// test the user themselves.

import calls
import server/backend { Tx, User }
import ./roles { Role }
import ./state { State }
import ./worksheet { Worksheet }

pub fn is_chief(user: User) -> Bool { user.role >= Role.chief.rank() }

// ## Reading
// Everyone who is signed in was invited to the team, and may read every worksheet.

// Gives each worksheet with its id, newest first.
pub fn worksheets(db: State, _user: User) -> List<(Text, Worksheet)> {
  db.worksheets.all().reversed().map(row => (row.key(), row.value()))
}

pub fn worksheet(db: State, _user: User, id: Str) -> Worksheet { find(db, id) }

// Everyone's name, by user id. Email addresses are only in people.stet.
pub fn names(db: State, _user: User) -> Map<Text, Text> {
  Map.of_pairs(db.names.all().map(row => (row.key(), Text(row.value()))))
}

fn find(db: State, id: Str) -> Worksheet {
  db.worksheets.get(id)
    else fail calls.not_found("There's no such worksheet. It may have been deleted.")
}

// ## Changing

pub fn check_is_chief(tx: Tx) {
  if tx.role < Role.chief.rank() { fail calls.forbidden("Only the chief engineer can do that.") }
}

// Returns a worksheet whose question, options or criteria the caller is about to change.
pub fn worksheet_to_lead(db: State, tx: Tx, id: Str) -> Worksheet {
  check_is_chief(tx)
  find(db, id)
}

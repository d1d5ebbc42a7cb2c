// Who may see and do what. Queries and mutations get their rows from these functions, and don't
// test the user themselves.

import calls
import server/backend { Tx, User }
import ./roles { Role }
import ./state { State }
import ./worksheet { Worksheet }

pub fn is_chief(user: User) -> Bool { user.role >= Role.chief.rank() }

// ## Reading
// Everyone who is signed in was invited to the team, and may read every worksheet.

// Gives each worksheet with its id, newest first.
pub fn worksheets(db: State, _user: User) -> List<(Text, Worksheet)> {
  db.worksheets.all().reversed().map(row => (row.key(), row.value()))
}

// ## Changing

pub fn check_is_chief(tx: Tx) {
  if tx.role < Role.chief.rank() { fail calls.forbidden("Only the chief engineer can do that.") }
}

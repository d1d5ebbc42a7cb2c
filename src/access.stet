// Who may see and do what. Queries and mutations get their rows from these functions, and don't
// test the user themselves.

import calls
import server/backend { Tx, User }
import server/store
import ../share/figures { Cell, Criterion }
import ../share/typed { isolated }
import ./event { Event }
import ./roles { Role }
import ./state { State }
import ./worksheet { Worksheet }

pub fn is_chief(user: User) -> Bool { user.role >= Role.chief.rank() }

pub fn may_lead(user: User, sheet: Worksheet) -> Bool { is_chief(user) and sheet.decision is none }

// The ids of the criteria that this user may score. Being the chief engineer makes no difference.
pub fn criteria_to_score(user: User, sheet: Worksheet) -> List<Text> {
  // The page offers her a form for just the scores that `worksheet_to_score` would accept.
  claim every id: Text {
    result.has(id)
      == (sheet.decision is none and sheet.figures.criteria.get(id)?.specialist_id == user.id)
  }

  if sheet.decision is not none { return [] }
  sheet.figures.criteria.filter((_, criterion) => criterion.specialist_id == user.id).keys()
}

// ## Reading
// Everyone who is signed in was invited to the team, and may read every worksheet.

// Gives each worksheet with its id, newest first.
pub fn worksheets(db: State, _user: User) -> List<(Text, Worksheet)> {
  db.worksheets.all().reversed().map(row => (row.key(), row.value()))
}

pub fn worksheet(db: State, _user: User, id: Str) -> Worksheet { find(db, id) }

// Gives a page of a worksheet's events with their ids, newest first.
pub fn history(
  db: State,
  _user: User,
  id: Str,
  cursor: Str,
  size: Int,
) -> store.Page<(Text, Event)> {
  db.history.all().under(id).reversed().page(cursor, size, (key, it) => some((copy key.1, copy it)))
}

// Everyone's name, by user id. Email addresses are only in people.stet.
pub fn names(db: State, _user: User) -> Map<Text, Text> {
  Map.of_pairs(db.names.all().map(row => (row.key(), Text(row.value()))))
}

fn find(db: State, id: Str) -> Worksheet {
  db.worksheets.get(id)
    else fail calls.not_found("There's no such worksheet. It may have been deleted.")
}

// ## Changing

pub fn check_is_chief(tx: Tx) {
  if tx.role < Role.chief.rank() { fail calls.forbidden("Only the chief engineer can do that.") }
}

// Whether this person may be given a criterion.
pub fn is_on_team(tx: Tx, user_id: Str) -> Bool { tx.members.get(user_id)?.disabled == false }

fn find_open(db: State, id: Str) -> Worksheet {
  sheet = find(db, id)
  if sheet.decision is not none {
    fail calls.forbidden("The final choice has been made, so this worksheet is frozen.")
  }

  sheet
}

// Returns a worksheet that the caller is about to set up or decide.
pub fn worksheet_to_lead(db: State, tx: Tx, id: Str) -> Worksheet {
  check_is_chief(tx)
  find_open(db, id)
}

// Returns a worksheet in which the caller is about to give this score.
pub fn worksheet_to_score(db: State, tx: Tx, id: Str, cell: Cell) -> Worksheet {
  // The rules would all hold if every score were refused, so this claims exactly when one isn't.
  claim succeeds
    == (db.worksheets.row(id) is some(saved)
      and saved.decision is none
      and saved.figures.options.has(cell.option_id)
      and saved.figures.criteria.get(cell.criterion_id) is some(assigned)
      and assigned.specialist_id == tx.user_id)

  sheet = find_open(db, id)
  _ = sheet.option(cell.option_id)
  criterion = sheet.criterion(cell.criterion_id)
  if criterion.specialist_id != tx.user_id {
    name = isolated(criterion.name)
    fail calls.forbidden("{name} isn't assigned to you, so you can't change its scores.")
  }

  sheet
}

// Returns a worksheet in which the caller is about to propose an investigation of this criterion.
pub fn worksheet_to_investigate(db: State, tx: Tx, id: Str, criterion_id: Str) -> Worksheet {
  sheet = find_open(db, id)
  check_may_investigate(tx, sheet.criterion(criterion_id))
  sheet
}

// Returns a worksheet, and the place among its open investigations of one that's the caller's.
pub fn own_investigation(db: State, tx: Tx, sheet_id: Str, id: Str) -> (Worksheet, Int) {
  sheet = find_open(db, sheet_id)
  at = sheet.place_of_open(id)
  check_may_investigate(tx, sheet.criterion(sheet.plan.open[at].criterion_id))
  (sheet, at)
}

fn check_may_investigate(tx: Tx, criterion: Criterion) {
  if criterion.specialist_id != tx.user_id {
    name = isolated(criterion.name)
    fail calls.forbidden("{name} isn't assigned to you, and nor are its investigations.")
  }
}

// Saving a worksheet along with what changed, and reading those changes back.
import server/backend { Tx, User }
import ../share/figures { Figures }
import ./access
import ./event { Change, Event }
import ./state { State }
import ./worksheet { Worksheet }

// Adds a new worksheet, and returns its id.
pub fn begin(edit db: State, edit tx: Tx, sheet: Worksheet) -> Text {
  id = tx.new_id()
  db.worksheets.insert(id, sheet)
  db.history.insert((id, tx.new_id()), event_of(tx, :started, Figures {}, sheet.figures))
  id
}

// Saves a change to a worksheet. One that makes no difference leaves no trace.
pub fn save(edit db: State, edit tx: Tx, id: Str, sheet: Worksheet, change: Change) {
  saved = db.worksheets.get(id) else panic("the caller has just read it")
  if saved == sheet { return }
  db.worksheets.put(id, sheet)
  db.history.insert((id, tx.new_id()), event_of(tx, change, saved.figures, sheet.figures))
}

fn event_of(tx: Tx, change: Change, before: Figures, after: Figures) -> Event {
  Event {
    author_id: tx.user_id,
    made: tx.now,
    change,
    ruled_out: event.dropouts(before, after),
    brought_back: event.dropouts(after, before),
  }
}

// An event, as the page shows it.
pub data Entry {
  key id: Text,
  author_id: Text,
  made: Moment,
  change: Change,
  ruled_out: List<Text>,
  brought_back: List<Text>,
}

fn Entry.new(id: Str, saved: Event) -> Entry {
  Event { author_id, made, change, ruled_out, brought_back } = saved
  Entry { id, author_id, made, change, ruled_out, brought_back }
}

// `next` is the cursor for the older entries, if there are any.
pub data HistoryPage { entries: List<Entry>, next: Text? }

const page_size = 30

// Gives the newest entries first. The first page's cursor is "".
export query page(user: User, db: State, sheet_id: Text, cursor: Text) -> HistoryPage {
  found = access.history(db, user, sheet_id, cursor, page_size)
  HistoryPage { entries: found.items.map(((id, it)) => Entry(id, it)), next: found.next }
}

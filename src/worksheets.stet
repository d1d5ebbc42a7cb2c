// Listing worksheets, and starting one.
import server/backend { Tx, User }
import ./access
import ./state { State }
import ./worksheet { Topic, Worksheet }

pub data Summary { key id: Text, question: Text, started: Moment }

export query list(user: User, db: State) -> List<Summary> {
  access.worksheets(db, user)
    .map(((id, sheet)) => Summary { id, question: sheet.topic.question, started: sheet.started })
}

// Returns the new worksheet's id.
export mutation start(edit db: State, edit tx: Tx, topic: Topic) -> Text {
  access.check_is_chief(tx)
  id = tx.new_id()
  db.worksheets.insert(id, Worksheet { topic, started: tx.now })
  id
}

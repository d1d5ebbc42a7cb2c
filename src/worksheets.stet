// Reading a worksheet, starting one, and changing its question.
import calls { Edit }
import server/backend { Tx, User }
import ../share/figures { Figures }
import ./access
import ./history
import ./state { State }
import ./worksheet { Decision, Topic, Worksheet }

// A worksheet as one person sees it.
pub data Sheet {
  id: Text,
  topic: Topic,
  figures: Figures,
  decision: Decision?,
  names: Map<Text, Text>,  // by user id
  may_lead: Bool,
  my_criteria: List<Text>,  // the ids of those that they may score
}

export query one(user: User, db: State, id: Text) -> Sheet {
  sheet = access.worksheet(db, user, id)
  Sheet {
    id,
    topic: sheet.topic,
    figures: sheet.figures,
    decision: sheet.decision,
    names: access.names(db, user),
    may_lead: access.may_lead(user, sheet),
    my_criteria: access.criteria_to_score(user, sheet),
  }
}

// Returns the new worksheet's id.
export mutation start(edit db: State, edit tx: Tx, topic: Topic) -> Text {
  access.check_is_chief(tx)
  history.begin(edit db, edit tx, Worksheet { topic, started: tx.now })
}

export mutation set_topic(edit db: State, edit tx: Tx, id: Text, change: Edit<Topic>) -> Topic {
  var sheet = access.worksheet_to_lead(db, tx, id)
  sheet.topic = change.over(sheet.topic)
  history.save(edit db, edit tx, id, sheet, :topic_edited(sheet.topic.question))
  sheet.topic
}

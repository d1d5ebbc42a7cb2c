// Reading a worksheet, starting one, changing its question, and deleting it.
import calls { Edit, Seen }
import server/backend { Tx, User }
import ../share/figures { Figures }
import ../share/plan { Plan }
import ./access
import ./history
import ./state { State }
import ./worksheet { Basis, Decision, Topic, Worksheet }

// A worksheet as one person sees it.
pub data Sheet {
  id: Text,
  topic: Topic,
  figures: Figures,
  plan: Plan,
  decision: Decision?,
  names: Map<Text, Text>,  // by user id
  may_lead: Bool,
  my_criteria: List<Text>,  // the ids of those that they may score
}

export query one(user: User, db: State, id: Text) -> Sheet {
  sheet = access.worksheet(db, user, id)
  Sheet {
    id,
    topic: sheet.topic,
    figures: sheet.figures,
    plan: sheet.plan,
    decision: sheet.decision,
    names: access.names(db, user),
    may_lead: access.may_lead(user, sheet),
    my_criteria: access.criteria_to_score(user, sheet),
  }
}

// Returns the new worksheet's id. It can begin with the options and criteria of another, but not
// its scores, which only their specialists may give, or its plan.
export mutation start(
  user: User,
  edit db: State,
  edit tx: Tx,
  topic: Topic,
  source_id: Text? = none,
) -> Text {
  access.check_is_chief(tx)
  var figures = Figures {}
  if source_id is some(id) {
    figures = Figures { ..access.worksheet(db, user, id).figures, scores: Map() }
    for _, edit criterion in figures.criteria {
      if criterion.specialist_id is some(it) and not access.is_on_team(tx, it) {
        criterion.specialist_id = none
      }
    }
  }

  history.begin(edit db, edit tx, Worksheet { topic, started: tx.now, figures })
}

export mutation set_topic(edit db: State, edit tx: Tx, id: Text, change: Edit<Topic>) -> Topic {
  var sheet = access.worksheet_to_lead(db, tx, id)
  was = copy sheet.topic
  sheet.topic = change.over(was)
  history.save(edit db, edit tx, id, sheet, :topic_changed(was, sheet.topic))
  sheet.topic
}

export mutation delete(edit db: State, edit tx: Tx, id: Text, seen: Seen<Basis>) {
  seen.check_unchanged(access.worksheet_to_lead(db, tx, id).basis())
  db.worksheets.remove(id)
  _ = db.history.remove_range(:under(id))
}

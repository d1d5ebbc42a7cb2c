// The list of worksheets, with where each one stands.
import time
import server/backend { User }
import ../share/plan { Outline }
import ../share/standings { Total }
import ../share/typed { isolated }
import ../share/verdict { verdict }
import ./access
import ./state { State }
import ./worksheet { Worksheet }

pub data Bar { key id: Text, name: Text, total: Total, is_out: Bool, is_chosen: Bool }

// An approved investigation that's this user's to finish.
pub data Assignment { id: Text, sheet_id: Text, question: Text, outline: Outline, due: time.Date }

pub data Summary {
  key id: Text,
  question: Text,
  headline: Text,
  bars: List<Bar>,
  full_points: Int,
  started: Moment,
  decided: Moment?,
  my_blanks: Int,  // how many scores this user has yet to give
  my_investigations: List<Assignment>,
}

// Gives the newest first.
export query list(user: User, db: State) -> List<Summary> {
  access.worksheets(db, user).map(((id, sheet)) => summarize(user, id, sheet))
}

fn summarize(user: User, id: Str, sheet: Worksheet) -> Summary {
  Worksheet { topic, started, figures, decision, plan } = sheet
  my_criteria = access.criteria_to_score(user, sheet)
  totals = standings.totals(figures)
  chosen_id = decision?.option_id
  bars = standings.in_order(totals).map(option_id => Bar {
    id: option_id,
    name: figures.option_name(option_id),
    total: totals[option_id],
    is_out: standings.is_ruled_out(totals, option_id),
    is_chosen: option_id == chosen_id,
  })

  Summary {
    id,
    question: topic.question,
    headline: chosen_id.map(it => "We chose {isolated(figures.option_name(it))}.")
      else verdict(figures, totals),
    bars: if figures.is_comparable() { bars } else { [] },
    full_points: standings.full_points(figures),
    started,
    decided: decision?.made,
    my_blanks: figures.blanks(my_criteria).size,
    my_investigations: plan.open.filter(it => my_criteria.has(it.criterion_id)).filter_map(it => {
      due = try it.due
      some(Assignment {
        id: it.id,
        sheet_id: id,
        question: topic.question,
        outline: it.outline(figures),
        due,
      })
    }),
  }
}

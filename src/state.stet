// What the server saves, and the rules that it follows. Rows are held in memory, and each change is
// synced to a log on disk before the reply is sent.
import time
import server/members
import server/saved_state
import server/store
import ./event { Event }
import ./names { look_alike }
import ./roles { Role }
import ./rules
import ./soundness
import ./worksheet { Worksheet }

// A form shows the message that follows each `where`.
pub type UserName = Text
  where not it.is_blank() and it.char_count() <= 100, "Enter a name of up to 100 characters."

pub type State {
  // By user id. Show these to others, and not email addresses.
  pub names: store.Table<Text, UserName> = store.Table(),
  pub worksheets: store.Table<Text, Worksheet> = store.Table(),  // by id

  // By worksheet id and its own.
  pub history: store.Table<(Text, Text), Event, store.InMemory, HistoryIndexes> = store.Table(),
}

pub State is store.Tables

pub data HistoryIndexes { author_and_day: store.Index<(Text, time.Date)> }

pub HistoryIndexes is store.Indexes<(Text, Text), Event> {
  fn add_keys(edit self, _key: (Text, Text), event: Event) {
    @author_and_day.add(event.author_and_day())
  }
}

// Enough to give every score in ten of the largest worksheets.
const max_daily_changes = 2_000

// The ids of the other people whose names a reader would take for this one.
pub fn State.namesakes(self, user_id: Str, name: Str) -> List<Text> {
  @names.all().keys().filter(id => {
    id != user_id and @names.get(id) is some(other) and look_alike(other, name)
  })
}

pub const database = saved_state.Database<State>.new()

// Users sign in with an email address that they've shown is theirs. Their session is in a cookie.
pub const store_options: saved_state.Options = saved_state.Options {
  members: members.Options {
    token_transport: :cookie,
    names: :confirmed_emails,
    top_role: Role.chief.rank(),  // so that a chief engineer who leaves can be removed by another
  },
}

pub State is saved_state.Stored {
  keeps_members = true
  keeps_jobs = true
  staff_role = Role.chief.rank()  // The lowest rank for an export that takes `Staff`.

  // This runs after every change, whichever mutation made it. If a rule is broken, nothing is
  // saved. `stet prove` shows that no mutation can break one that has a `proved require`.
  fn rules(before: State, after: State, edit tx: saved_state.Tx) {
    State { names, worksheets, history } = after
    is_chief = tx.role >= Role.chief.rank()

    only_own_name = names.all_changes(before.names, (member_id, _, _) => member_id == tx.user_id)
    tx.guard_rule("only a chief engineer sets someone else's name", only_own_name or is_chief)

    // This isn't an invariant, since an earlier release let two people share a name.
    is_new_name = names.all_changes(before.names, (member_id, _, now) => {
      now is not some(name) or after.namesakes(member_id, name).is_empty()
    })

    tx.guard_rule("nobody is given someone else's name", is_new_name)

    chief_leads = is_chief
      or worksheets.all_changes(before.worksheets, (_, was, now) => rules.keeps_setup(was, now))
    kept_chief_leads = tx.keeps_rule("only a chief engineer sets up a worksheet", chief_leads)
    proved require kept_chief_leads

    own_scores = worksheets.all_changes(before.worksheets, (_, was, now) => {
      rules.writes_only_own_scores(was, now, tx.user_id) and rules.keeps_scores(was, now)
    })

    kept_own_scores = tx.keeps_rule("only a criterion's specialist changes its scores", own_scores)
    proved require kept_own_scores

    own_investigations = worksheets.all_changes(before.worksheets, (_, was, now) => {
      rules.opens_fairly(was, now, tx.user_id, is_chief)
        and (is_chief or rules.closes_only_own(was, now, tx.user_id))
    })

    kept_own_investigations = tx.keeps_rule(
      "a criterion's specialist proposes or edits, and a chief engineer approves or cancels",
      own_investigations,
    )
    proved require kept_own_investigations

    fair_finish = worksheets.all_changes(before.worksheets, (_, was, now) => {
      rules.finishes_fairly(was, now, tx.user_id)
    })

    kept_fair_finish = tx.keeps_rule(
      "its specialist finishes an investigation, which then never changes",
      fair_finish,
    )
    proved require kept_fair_finish

    fair_choice = worksheets.all_changes(before.worksheets, (_, was, now) => {
      rules.decides_fairly(was, now, tx.user_id)
    })

    kept_fair_choice =
      tx.keeps_rule("a choice is of a contender, and changes no figure", fair_choice)
    proved require kept_fair_choice

    stays_frozen = worksheets.all_old_rows(before.worksheets, sheet => sheet.decision is none)
    kept_frozen = tx.keeps_rule("a decided worksheet is never changed or deleted", stays_frozen)
    proved require kept_frozen

    is_recorded = worksheets.all_changes(before.worksheets, (id, _, now) => {
      now is none or history.count_under(id) > before.history.count_under(id)
    })

    kept_recorded = tx.keeps_rule("each change to a worksheet is in its history", is_recorded)
    proved require kept_recorded

    // An event is only ever added in the user's own name, as of now, and to a worksheet that wasn't
    // frozen. It's only deleted with its worksheet.
    is_true_record = history.all_changes(before.history, (key, was, now) => match now {
      some(added) => was is none
        and added.author_id == tx.user_id
        and added.made == tx.now
        and worksheets.has(key.0)
        and before.worksheets.get(key.0)?.decision is none
      none => not worksheets.has(key.0)
    })

    kept_true_record = tx.keeps_rule("nobody rewrites a worksheet's history", is_true_record)
    proved require kept_true_record

    // The history is held in memory, so a specialist could otherwise leave no room for anyone.
    is_within_limit = is_chief
      or history.all_new_values(
        before.history,
        event => event.author_and_day(),
        key => history.count_by(it => it.author_and_day, key) <= max_daily_changes,
      )
    tx.guard_rule(
      "a specialist makes only so many changes in a day",
      is_within_limit,
      message: "You've made as many changes as one day allows. You can go on after midnight UTC.",
    )

    // No mutation ever trips the guard in `invariants`.
    if not tx.skips_proof {
      proved require if before.is_valid() { after.is_valid() }
    }
  }

  // This runs after every change too, and on all the rows when a new release starts. So a release
  // that lowered a limit wouldn't start while a larger worksheet was saved.
  fn invariants(before: State, after: State, edit checks: saved_state.Checks) {
    all_sound = after.worksheets.all_changes(before.worksheets, (_, _, now) => {
      now is not some(sheet) or soundness.passes_all(sheet.figures)
    })

    checks.guard_rule(
      "no worksheet has a stray score, a repeated name or too much in it",
      all_sound,
    )

    plans_are_sound = after.worksheets.all_changes(before.worksheets, (_, _, now) => {
      now is not some(sheet) or soundness.plan_passes(sheet.plan, sheet.figures)
    })

    checks.guard_rule(
      "no plan is over its budget, or covers a score twice or one that isn't there",
      plans_are_sound,
    )
  }
}

spec fn State.is_valid(self) -> Bool {
  every id: Text {
    if @worksheets.row(id) is some(sheet) {
      soundness.is_sound(sheet.figures) and soundness.is_sound_plan(sheet.plan, sheet.figures)
    }
  }
}

pub proof fn new_state_is_valid() { claim State {}.is_valid() }

// Whether every worksheet but this one is as it was.
pub spec fn State.keeps_other_worksheets(self, before: State, id: Str) -> Bool {
  every other_id: Text {
    other_id == id or identical(@worksheets.row(other_id), before.worksheets.row(other_id))
  }
}

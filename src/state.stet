// What the server saves, and the rules that it follows. Rows are held in memory, and each change is
// synced to a log on disk before the reply is sent.
import time
import server/members
import server/saved_state
import server/store
import ./event { Event }
import ./history_rules
import ./name_rules
import ./names { look_alike }
import ./roles { Role }
import ./soundness
import ./worksheet { Worksheet }
import ./worksheet_rules

// A form shows the message that follows each `where`.
pub type UserName = Text
  where not it.is_blank() and it.char_count() <= 100, "Enter a name of up to 100 characters."

pub type State {
  // By user id. Show these to others, and not email addresses.
  pub names: store.Table<Text, UserName> = store.Table(),
  pub worksheets: store.Table<Text, Worksheet> = store.Table(),  // by id

  // By worksheet id and its own.
  pub history: store.Table<(Text, Text), Event, store.InMemory, HistoryIndexes> = store.Table(),
}

pub State is store.Tables

pub data HistoryIndexes { author_and_day: store.Index<(Text, time.Date)> }

pub HistoryIndexes is store.Indexes<(Text, Text), Event> {
  fn add_keys(edit self, _key: (Text, Text), event: Event) {
    @author_and_day.add(event.author_and_day())
  }
}

// The ids of the other people whose names a reader would take for this one.
pub fn State.namesakes(self, user_id: Str, name: Str) -> List<Text> {
  @names.all().keys().filter(id => {
    id != user_id and @names.get(id) is some(other) and look_alike(other, name)
  })
}

// The rules test the role for themselves, so that a slip in access.stet can't fool them.
pub fn is_by_chief(tx: saved_state.Tx) -> Bool { tx.role >= Role.chief.rank() }

pub const database = saved_state.Database<State>.new()

// Users sign in with an email address that they've shown is theirs. Their session is in a cookie.
pub const store_options: saved_state.Options = saved_state.Options {
  members: members.Options {
    token_transport: :cookie,
    names: :confirmed_emails,
    top_role: Role.chief.rank(),  // so that a chief engineer who leaves can be removed by another
  },
}

pub State is saved_state.Stored {
  keeps_members = true
  keeps_jobs = true
  staff_role = Role.chief.rank()  // The lowest rank for an export that takes `Staff`.

  // This runs after every change, whichever mutation made it. If a rule is broken, nothing is
  // saved. `stet prove` shows that no mutation can break one that has a `proved require`. NOTES.md
  // has each rule's name in bold, in this order and under these headings.
  fn rules(before: State, after: State, edit tx: saved_state.Tx) {
    // A new table won't compile until it's listed here, as a reminder to give it rules.
    State { names: _, worksheets: _, history: _ } = after

    // People
    own_name = name_rules.only_chief_names_others(before, after, tx)
    tx.guard_rule("only a chief engineer sets someone else's name", own_name)

    free_names = name_rules.new_names_are_free(before, after)
    tx.guard_rule("nobody is given someone else's name", free_names)

    // Changes to a worksheet
    chief_leads = worksheet_rules.only_chief_sets_up(before, after, tx)
    kept_chief_leads = tx.keeps_rule("only a chief engineer sets up a worksheet", chief_leads)
    proved require kept_chief_leads

    own_scores = worksheet_rules.only_specialist_scores(before, after, tx)
    kept_own_scores = tx.keeps_rule("only a criterion's specialist changes its scores", own_scores)
    proved require kept_own_scores

    kept_own_investigations = tx.keeps_rule(
      "a criterion's specialist proposes or edits, and a chief engineer approves or cancels",
      worksheet_rules.investigations_go_by_role(before, after, tx),
    )
    proved require kept_own_investigations

    kept_fair_finish = tx.keeps_rule(
      "its specialist finishes an investigation, which then never changes",
      worksheet_rules.only_specialist_finishes(before, after, tx),
    )
    proved require kept_fair_finish

    is_fair = worksheet_rules.choice_is_fair(before, after, tx)
    kept_fair_choice = tx.keeps_rule("a choice is of a contender, and changes no figure", is_fair)
    proved require kept_fair_choice

    stays_frozen = worksheet_rules.decided_stays_frozen(before, after)
    kept_frozen = tx.keeps_rule("a decided worksheet is never changed or deleted", stays_frozen)
    proved require kept_frozen

    // The history
    is_recorded = history_rules.has_each_change(before, after)
    kept_recorded = tx.keeps_rule("each change to a worksheet is in its history", is_recorded)
    proved require kept_recorded

    is_true_record = history_rules.is_not_rewritten(before, after, tx)
    kept_true_record = tx.keeps_rule("nobody rewrites a worksheet's history", is_true_record)
    proved require kept_true_record

    // The daily limit
    tx.guard_rule(
      "a specialist makes only so many changes in a day",
      history_rules.is_within_daily_limit(before, after, tx),
      message: "You've made as many changes as one day allows. You can go on after midnight UTC.",
    )

    // What every worksheet is like: no mutation ever trips a guard in `invariants`.
    if not tx.skips_proof {
      proved require if before.is_valid() { after.is_valid() }
    }
  }

  // This runs after every change too, and on all the rows when a new release starts. So a release
  // that lowered a limit wouldn't start while a larger worksheet was saved.
  fn invariants(before: State, after: State, edit checks: saved_state.Checks) {
    figures_are_sound = after.worksheets.all_changes(before.worksheets, (_, _, now) => {
      now is not some(sheet) or soundness.figures_pass(sheet.figures)
    })

    checks.guard_rule(
      "no worksheet has a stray score, a repeated name or too much in it",
      figures_are_sound,
    )

    plans_are_sound = after.worksheets.all_changes(before.worksheets, (_, _, now) => {
      now is not some(sheet) or soundness.plan_passes(sheet.plan, sheet.figures)
    })

    checks.guard_rule(
      "no plan is over its budget, or covers a score twice or one that isn't there",
      plans_are_sound,
    )
  }
}

spec fn State.is_valid(self) -> Bool {
  every id: Text {
    if @worksheets.row(id) is some(sheet) { soundness.is_sound(sheet) }
  }
}

pub proof fn new_state_is_valid() { claim State {}.is_valid() }

// Whether every worksheet but this one is as it was.
pub spec fn State.keeps_other_worksheets(self, before: State, id: Str) -> Bool {
  every other_id: Text {
    other_id == id or identical(@worksheets.row(other_id), before.worksheets.row(other_id))
  }
}

// How one change may alter the history, which is also where the daily limit is counted.
// `State.rules` holds every mutation to these, and each one's comment begins with the words that
// NOTES.md has in bold.
import server/saved_state { Tx }
import ./state { State, is_by_chief }

// Each change to a worksheet is in its history.
pub fn has_each_change(before: State, after: State) -> Bool {
  after.worksheets.all_changes(before.worksheets, (id, _, now) => {
    now is none or after.history.count_under(id) > before.history.count_under(id)
  })
}

// Nobody rewrites a worksheet's history. An event is only ever added in the user's own name, as of
// now, and to a worksheet that wasn't frozen. It's only deleted with its worksheet.
pub fn is_not_rewritten(before: State, after: State, tx: Tx) -> Bool {
  after.history.all_changes(before.history, (key, was, now) => match now {
    some(added) => was is none
      and added.author_id == tx.user_id
      and added.made == tx.now
      and after.worksheets.has(key.0)
      and before.worksheets.get(key.0)?.decision is none
    none => not after.worksheets.has(key.0)
  })
}

// Enough to give every score in ten of the largest worksheets.
const max_daily_changes = 2_000

// A specialist makes only so many changes in a day. The history is held in memory, so she could
// otherwise leave no room for anyone.
pub fn is_within_daily_limit(before: State, after: State, tx: Tx) -> Bool {
  is_by_chief(tx)
    or after.history.all_new_values(
      before.history,
      event => event.author_and_day(),
      key => after.history.count_by(it => it.author_and_day, key) <= max_daily_changes,
    )
}

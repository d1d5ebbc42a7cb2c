// How one change may alter people's names. `State.rules` holds every mutation to these, and each
// one's comment begins with the words that NOTES.md has in bold.
import server/saved_state { Tx }
import ./state { State, is_by_chief }

// Only a chief engineer sets someone else's name.
pub fn only_chief_names_others(before: State, after: State, tx: Tx) -> Bool {
  is_by_chief(tx) or after.names.all_changes(before.names, (id, _, _) => id == tx.user_id)
}

// Nobody is given someone else's name. This isn't an invariant, since an earlier release let two
// people share one.
pub fn new_names_are_free(before: State, after: State) -> Bool {
  after.names.all_changes(before.names, (id, _, now) => {
    now is not some(name) or after.namesakes(id, name).is_empty()
  })
}

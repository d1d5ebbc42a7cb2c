// Asking before an option or a criterion is removed.
import widgets/dialog
import ../../share/figures { Removal }

pub fn confirm(removal: Removal) -> Bool {
  count = removal.scores.size
  detail = if count == 0 {
    "Nobody has scored it yet."
  } else {
    "Its {count.with_noun("score", "scores")} will be removed too."
  }

  await dialog.confirm(
    "Remove {removal.name}?",
    detail: detail,
    accept: "Remove",
    is_destructive: true,
  )
}

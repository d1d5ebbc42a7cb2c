// Asking before an option or a criterion is removed.
import widgets/dialog
import ../../share/figures { Removal }
import ../../share/typed { isolated }

// `cancelled` is how many open investigations would go with it.
pub fn confirm(removal: Removal, cancelled: Int) -> Bool {
  count = removal.scores.size
  var detail: Text = if count == 0 {
    "Nobody has scored it yet."
  } else {
    "Its {count.with_noun("score", "scores")} will be removed too."
  }

  if cancelled > 0 {
    detail.add(" This cancels {cancelled.with_noun("open investigation", "open investigations")}.")
  }

  await dialog.confirm(
    "Remove {isolated(removal.name)}?",
    detail: detail,
    accept: "Remove",
    is_destructive: true,
  )
}

// Asking before an option or a criterion is removed.
import calls { Seen }
import widgets/dialog
import ../../share/figures { Removal }
import ../../share/plan { Investigation }
import ../../share/typed { isolated }

// `cancelled` has the open investigations that would go with it. If she agrees, this gives them as
// they were when she was asked.
pub fn confirm(removal: Removal, cancelled: List<Investigation>) -> Seen<List<Investigation>>? {
  // allow(unchecked-edit): `deciding_on` would also stop her for a change from before she's asked.
  asked_about = Seen.of(cancelled)
  count = removal.scores.size
  var detail: Text = if count == 0 {
    "Nobody has scored it yet."
  } else {
    "Its {count.with_noun("score", "scores")} will be removed too."
  }

  if not cancelled.is_empty() {
    detail.add(
      " This cancels {cancelled.size.with_noun("open investigation", "open investigations")}."
    )
  }

  is_agreed = await dialog.confirm(
    "Remove {isolated(removal.name)}?",
    detail: detail,
    accept: "Remove",
    is_destructive: true,
  )
  if is_agreed { asked_about } else { none }
}

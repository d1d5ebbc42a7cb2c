// The buttons at the end of an option's or a criterion's row, and the question before it's removed.
import calls
import icons { Icon }
import widgets/dialog
import ../../share/plan { Investigation }
import ../../share/removal { Removal, Target }
import ../../share/typed { isolated }
import ../../src/removing
import ../../src/worksheets { Sheet }

pub view RowButtons(sheet: Sheet, target: Target, on.edit) {
  live removal = Removal(target, sheet.figures, sheet.plan)

  // A new name or score stops her next press, even if it came before she was asked. Investigations
  // only count from when she's asked, so these are the ones that the question told her of.
  var cancelled = List<Investigation>()
  live decision = calls.deciding_on(Removal { ..@removal, cancelled: @cancelled })

  <span class="row-buttons">
    <button class="ghost icon small" aria-label="Edit {@removal.name}" on.click={on.edit()}>
      <Icon name={icons.pencil}/>
    </button>
    <button
      class="ghost icon small"
      aria-label="Remove {@removal.name}"
      on.click={
        @cancelled = @removal.cancelled
        if await confirm(@removal) { await Server.removing.remove(sheet.id, @decision.seen) }
      }
    >
      <Icon name={icons.trash_2}/>
    </button>
  </span>
}

fn confirm(removal: Removal) -> Bool {
  (scores, cancelled) = (removal.scores.size, removal.cancelled.size)
  var detail: Text = if scores == 0 {
    "Nobody has scored it yet."
  } else {
    "Its {scores.with_noun("score", "scores")} will be removed too."
  }

  if cancelled > 0 {
    detail.add(" This cancels {cancelled.with_noun("open investigation", "open investigations")}.")
  }

  await dialog.confirm(
    "Remove {isolated(removal.name)}?",
    detail: detail,
    accept: "Remove",
    is_destructive: true,
  )
}

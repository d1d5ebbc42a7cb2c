// The tab where the chief engineer sets a worksheet up, and where the others read how she has.
import calls
import router
import widgets/dialog
import ../../src/worksheets { Sheet }
import ./basis { basis_of }
import ./criteria_table { CriteriaTable }
import ./option_list { OptionList }

pub view SetupTab(sheet: Sheet) {
  <OptionList sheet={sheet}/>
  <CriteriaTable sheet={sheet}/>
  if sheet.may_lead { <DeleteButton sheet={sheet}/> }
}

view DeleteButton(sheet: Sheet) {
  live decision = calls.deciding_on(basis_of(sheet))

  <div>
    <button
      class="ghost danger"
      on.click={
        detail = "Its scores, its investigations and its history will go too. This can't be undone."
        if await dialog.confirm(
          "Delete this worksheet?",
          detail: detail,
          accept: "Delete",
          is_destructive: true,
        ) {
          await Server.worksheets.delete(sheet.id, @decision.seen)
          router.push("/")
        }
      }
    >
      "Delete this worksheet"
    </button>
  </div>
}

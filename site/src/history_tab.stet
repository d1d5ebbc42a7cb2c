// Who changed what in a worksheet, and which changes decided an option's standing.
import avatar { Avatar }
import widgets/relative_time { RelativeTime }
import ../../share/typed { isolated }
import ../../src/history { Entry }
import ../../src/worksheets { Sheet }
import ./change_wording
import ./wording

pub view HistoryTab(sheet: Sheet) {
  var cursor = ""
  live loaded = Server.history.page(sheet.id, @cursor)

  page = @loaded else return

  <section class="stack">
    <ul class="list history">
      for entry in page.entries { <EventRow sheet={sheet} entry={entry}/> }
    </ul>
    <div class="row">
      if not @cursor.is_empty() { <button on.click={@cursor = ""}>"Newest changes"</button> }
      if page.next is some(next) {
        <button class="end" on.click={@cursor = next}>"Older changes"</button>
      }
    </div>
  </section>
}

pub view EventRow(sheet: Sheet, entry: Entry) {
  live words = change_wording.describe(sheet, entry.change)

  <li>
    <Avatar name={wording.bare_name(sheet, entry.author_id)}/>
    <div>
      <p><strong>{wording.person(sheet, entry.author_id)}</strong>" {@words.summary}."</p>
      for i, line in @words.details key i { <small class.prose={line.is_prose}>{line.text}</small> }
      for name in entry.ruled_out {
        <span class="badge warning">"Ruled out {isolated(name)}"</span>
      }
      for name in entry.brought_back {
        <span class="badge success">"Brought back {isolated(name)}"</span>
      }
    </div>
    <RelativeTime class="muted" at={entry.made} is_past={true}/>
  </li>
}

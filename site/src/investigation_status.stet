// Where an open investigation stands.
import locale
import time
import ../../src/investigations

pub view Status(due: time.Date?, is_frozen: Bool = false) {
  if is_frozen {
    <span class="badge">"Unfinished"</span>
    if due is not none { <small class="detail">"Was approved"</small> }
  } else if due is some(day) {
    <Deadline due={day}/>
  } else {
    <span class="badge">"Proposed"</span>
  }
}

view Deadline(due: time.Date) {
  live today = Server.investigations.today()

  if @today is some(day) and day > due {
    <span class="badge danger">"Overdue"</span>
  } else {
    <span class="badge primary">"Approved"</span>
  }
  <small class="detail">"Due {locale.date(due)}"</small>
}

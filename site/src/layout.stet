// What the screens share.
import avatar { Avatar }
import icons { Icon }
import notices { Notices }
import router
import widgets/dialog
import widgets/toasts
import ../../share/typed { quoted }
import ../../src/account
import ./sign_in { SignInAgain }

// Goes around every screen, including the sign-in form.
pub view Layout(children: view()) {
  <title>"What Would Change Our Minds"</title>
  if Server.session_ended { <SignInAgain/> }

  // An invisible screen keeps its typing and its scroll position.
  <div class.signed-out={Server.session_ended}>children()</div>

  // The last title wins, and the screen's may be private.
  if Server.session_ended { <title>"Sign in again"</title> }
}

// Goes around a screen that's one form, and needs no account.
pub view Narrow(children: view()) in Layout { <main class="flow narrow">children()</main> }

// Goes around the screens that need an account.
pub view Shell(children: view()) in Layout {
  live me = await Server.account.me()
  live place = Text(router.segments().first() else "worksheets")

  // Shows what the rest of the team has done meanwhile.
  task live { await Server.follow_changes() }

  <div class="shell">
    <header>
      <a class="brand" href="/">
        <Icon name={icons.chart_no_axes_gantt}/>"What Would Change Our Minds"
      </a>
      <nav>
        <a href="/" aria-current={if @place == "worksheets" { "page" }}>
          <Icon name={icons.clipboard_list}/>"Worksheets"
        </a>
        if @me.is_chief {
          <a href="/people" aria-current={if @place == "people" { "page" }}>
            <Icon name={icons.users}/>"People"
          </a>
        }
        <a href="/account" aria-current={if @place == "account" { "page" }}>
          <Icon name={icons.circle_user}/>"Account"
        </a>
      </nav>
      <div class="row">
        <Avatar name={@me.name} class="wide-only"/>
        <span class="wide-only">{@me.name}</span>
        <button class="ghost small" on.click={Server.sign_out("/")}>"Sign out"</button>
      </div>
    </header>
    <main class="flow">children()</main>
  </div>
  <dialog.ConfirmDialog/>
  <toasts.ToastList/>
}

// An input and its label. If what's typed is refused, Stet puts the reason after the label, inside
// the div.
pub view Field(label: Str, hint: Str = "", ...input) {
  <div>
    <label>{label} <input .../></label>
    <Conflict label={label}/>
    if not hint.is_empty() { <small class="muted">{hint}</small> }
  </div>
}

pub view TextArea(label: Str, ...textarea) {
  <div><label>{label} <textarea rows="2" ...></textarea></label><Conflict label={label}/></div>
}

// Stet's message that someone else has changed this field. It quotes what they typed in the middle
// of a sentence, so it's drawn here with that isolated.
view Conflict(label: Str) {
  <Notices>
    view show(notice) {
      if notice.kind is :changed_elsewhere and notice.label == label {
        <small class="field-error">
          <span>{with_quote_isolated(notice.text.strip_prefix("{label}: ") else notice.text)}</span>
          " " <notices.Buttons notice={notice}/>
        </small>
      }
    }
  </Notices>
}

fn with_quote_isolated(message: Str) -> Text {
  (before, some(rest)) = message.cut_text("“") else return message
  (quote, some(after)) = rest.cut_last_text("”") else return message
  "{before}{quoted(quote)}{after}"
}

// A click outside doesn't close this, since that would hide what has been typed.
pub view FormDialog(title: Str, on.close, children: view()) {
  <dialog.AlertDialog class="form-dialog" role="dialog" aria-label={title} on.close={on.close()}>
    <div class="stack">
      <h2>{title}</h2>
      children()
    </div>
  </dialog.AlertDialog>
}

pub view FormButtons(submit: Str, on.cancel) {
  <footer>
    <button type="button" on.click={on.cancel()}>"Cancel"</button>
    <button class="primary">{submit}</button>
  </footer>
}

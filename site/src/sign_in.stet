// Signing in, which loads the page afresh at the same address.
import ../../src/account
import ./layout { Field }
import ./range_bar { RangeBar }

// What a visitor sees, whichever address they came to.
pub view Welcome() {
  <main class="welcome">
    <div class="stack">
      <h1>"What Would Change Our Minds"</h1>
      <p>
        "Score each design as a range, rule out the ones that can't win, and see which unknowns are worth another week in the lab."
      </p>
      <div class="sketch">
        <RangeBar low={58} high={82} top={100}/>
        <RangeBar low={44} high={95} top={100}/>
        <RangeBar class="out" low={18} high={46} top={100}/>
      </div>
    </div>
    <SignInForm/>
  </main>
}

view SignInForm() {
  <div class="card stack sign-in">
    <h2>"Welcome"</h2>
    <form on.submit={await Server.account.sign_in(form)}>
      <Field label="Email" name="email" type="email" required autocomplete="username"/>
      <Field
        label="Password"
        name="password"
        type="password"
        required
        autocomplete="current-password"
      />
      <button class="primary">"Sign in"</button>
      // This loads a new page, so that SignInAgain doesn't stay over it.
      <a href="/forgot-password" rel="external">"Forgot your password?"</a>
    </form>
    <p class="muted">"New here? Ask your chief engineer for an invitation."</p>
  </div>
}

// For a session that ends while a screen is open. The same member signs in with no reload.
pub view SignInAgain() {
  // Escape does nothing, since there's no screen to go back to.
  <dialog aria-label="Sign in again" class="sign-in-again" on.cancel={}>
    <SignInForm/>

    // This follows the form so that it doesn't get the focus, where a typed space would press it.
    <div class="row">
      <p>"Your session has ended."</p>
      <button class="end" on.click={Nav.reload()}>"Continue as a visitor"</button>
    </div>
  </dialog>
}

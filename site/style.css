@import "stet/look";

@palette { color: #2456b3; gray: cool }

:root { --radius: 0.5rem }

/* A form in a dialog. */
.form-dialog { width: 34rem }

/* Signing in. */
.welcome {
  display: grid;
  grid-template-columns: repeat(auto-fit, minmax(min(20rem, 100%), 1fr));
  place-content: center;
  align-items: center;
  gap: 3rem;
  max-width: 60rem;
  min-height: 100dvh;
  margin-inline: auto;
  padding: 1.5rem;
}
.welcome h1 { font-size: 2.5rem; line-height: 1.1 }
.welcome h1 + p { font-size: 1.125rem; color: var(--muted-foreground) }
.sign-in { width: 100%; max-width: 24rem; margin-inline: auto }
.signed-out { visibility: hidden }
.sign-in-again { width: 26rem; border: 0; background: none; box-shadow: none }
.sign-in-again[open] { display: grid; gap: 1rem }
.sign-in-again > .row { order: -1 }
.sign-in-again::backdrop { background: var(--background) }
fieldset[name=code] { display: contents }

/* What people have typed keeps its line breaks, and can't stretch the page. */
.prose { max-width: 46rem; white-space: pre-line }
main, dialog { overflow-wrap: anywhere }

.row-buttons { display: inline-flex; flex: none }
.field-pair { display: grid; grid-template-columns: 1fr 1fr; align-items: start; gap: 1rem }

/* A second line under a name. */
.detail { display: block; color: var(--muted-foreground); font-weight: normal }

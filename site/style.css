@import "stet/look";

/* Blue is a range, amber is what's at stake, gray is ruled out and green is chosen. */
@palette { color: #2456b3; gray: cool }

:root { --radius: 0.5rem }
.out { --bar: var(--input); color: var(--muted-foreground) }
.chosen { --bar: var(--success-mark) }
.blank { --bar: repeating-linear-gradient(-45deg, var(--input) 0 2px, transparent 2px 5px) }

/* Text. What people have typed keeps its line breaks, and can't stretch the page. */
main, dialog { overflow-wrap: anywhere }
.prose { max-width: 46rem; white-space: pre-line }
.detail { display: block; color: var(--muted-foreground); font-weight: normal }
.verdict { font-size: 1.375rem }

/* Layout and forms. */
.tab-panel { --gap: 2rem }
.tab-panel > * { --gap: 1rem }
.form-dialog { width: 34rem }
.field-pair { display: grid; grid-template-columns: 1fr 1fr; align-items: start; gap: 1rem }
.row-buttons { display: inline-flex; flex: none }
.account { align-items: start }

/* Signing in. */
.welcome {
  display: grid;
  grid-template-columns: repeat(auto-fit, minmax(min(20rem, 100%), 1fr));
  place-content: center;
  align-items: center;
  gap: 3rem;
  max-width: 60rem;
  min-height: 100dvh;
  margin-inline: auto;
  padding: 1.5rem;
}
.welcome h1 { font-size: 2.5rem; line-height: 1.1 }
.welcome h1 + p { font-size: 1.125rem; color: var(--muted-foreground) }
.sketch { position: relative; display: grid; gap: 0.75rem; padding-block: 0.75rem }
.sketch .range-track { --thickness: 0.875rem; border-radius: 3px }
.sketch::after {
  content: "";
  position: absolute;
  inset: 0 auto 0 58%;
  border-left: 2px solid var(--warning-mark);
}
.sign-in { width: 100%; max-width: 24rem; margin-inline: auto }
.signed-out { visibility: hidden }
.sign-in-again { width: 26rem; border: 0; background: none; box-shadow: none }
.sign-in-again[open] { display: grid; gap: 1rem }
.sign-in-again > .row { order: -1 }
.sign-in-again::backdrop { background: var(--background) }
fieldset[name=code] { display: contents }

/* A range on its scale. One with no width still shows, as a dot. */
.range-track {
  --thickness: 0.375rem;
  position: relative;
  display: block;
  height: var(--thickness);
  border-radius: var(--thickness);
  background: var(--secondary);
  print-color-adjust: exact;
}
.range-bar {
  position: absolute;
  inset-block: 0;
  border-radius: inherit;
  background: var(--bar, var(--chart-1));
}
.range-bar.exact { min-width: 0.375rem; translate: -50% }

/* The first screen. A card's title is a link that covers the whole card. */
.cards {
  display: grid;
  grid-template-columns: repeat(auto-fill, minmax(min(24rem, 100%), 1fr));
  gap: 1rem;
  padding: 0;
}
.worksheet-card { position: relative; display: flex; flex-direction: column }
.worksheet-card:hover { box-shadow: 0 0 0 1px var(--ring) }
.worksheet-card h3 { font-size: 1.125rem }
.worksheet-card a { color: inherit; text-decoration: none }
.worksheet-card a::after { content: ""; position: absolute; inset: 0; z-index: 1 }
.worksheet-card footer { margin-top: auto }
.small-chart {
  display: grid;
  grid-template-columns: fit-content(40%) 1fr auto;
  align-items: center;
  gap: 0.375rem 0.75rem;
  margin: 0;
  padding: 0;
  font-size: 0.8125rem;
}
.small-chart li { display: contents }
.small-chart .name { overflow: hidden; text-overflow: ellipsis; white-space: nowrap }
.small-chart .out .name { text-decoration: line-through }

/* The chart of totals. Its rows and its axis share three columns. */
.totals-chart {
  display: grid;
  grid-template-columns: fit-content(28%) 1fr auto;
  column-gap: 1.25rem;
  margin: 0;
}
.totals-chart ol { display: contents }
.totals-chart li {
  display: grid;
  grid-column: 1 / -1;
  grid-template-columns: subgrid;
  align-items: center;
  min-height: 3rem;
}
.totals-chart .range-track { --thickness: 1.125rem; border-radius: 3px }
.totals-chart .range-bar, .totals-chart .line { transition: left 0.25s, width 0.25s }
.totals-chart .line {
  position: absolute;
  inset-block: -0.95rem;
  border-left: 2px solid var(--warning-mark);
}
.totals-chart .total { font-weight: 600; text-align: end; white-space: nowrap }
.totals-chart .out strong { text-decoration: line-through }
.totals-chart .axis {
  display: flex;
  grid-column: 2;
  justify-content: space-between;
  color: var(--muted-foreground);
  font-size: 0.75rem;
}
.totals-chart .axis span { display: flex; justify-content: center; width: 0; white-space: nowrap }
.totals-chart figcaption { grid-column: 1 / -1; margin-top: 1rem; color: var(--muted-foreground) }

@media (max-width: 40rem) {
  .totals-chart { grid-template-columns: 1fr auto }
  .totals-chart li { row-gap: 0.375rem; padding-block: 0.5rem }
  .totals-chart .range-track { grid-area: 2 / 1 / 3 / -1 }
  .totals-chart .line { inset-block: -0.25rem }
  .totals-chart .axis { grid-column: 1 / -1 }
  .totals-chart .axis span:last-child { justify-content: end }
}

/* The ranking of unknowns. */
.unknown { display: flex; align-items: baseline; gap: 0.75rem; padding-block: 0.25rem }
.unknown .rank { flex: none; min-width: 1.5rem; color: var(--muted-foreground); text-align: end }
.unknown .link { font-weight: 600; text-align: start; white-space: normal }
.unknown .link:not(:hover) { text-decoration: none }
.width { --bar: var(--warning-mark); display: grid; gap: 0.25rem; min-width: 9.5rem }
.tipping { margin: 0; padding: 0; list-style: none }

/* The grid of scores. */
.score-grid th, .score-grid th * { white-space: normal }
.score-grid th { padding-block: 0.375rem; color: var(--foreground); font-weight: 600 }
.score-grid td { align-items: center }
.score {
  display: grid;
  grid-template-columns: 1fr;
  gap: 0.375rem;
  width: 100%;
  padding: 0.5rem;
  border-radius: var(--radius);
}
.score:hover { background: var(--secondary) }
.score.mine { background: var(--selected) }
.score .range-track { background: var(--accent) }
.score .figure { display: flex; align-items: center; justify-content: space-between; font-weight: 600 }
.score .figure svg { width: 0.875rem; color: var(--primary-text) }
.score.blank .figure { color: var(--muted-foreground); font-weight: normal }
.grid-total { display: flex; flex-wrap: wrap; align-items: center; gap: 0 0.5rem; padding-left: 0.5rem }

/* Every bar is on the same scale, though the last column takes whatever room is left. */
@media (min-width: 40rem) {
  .score { max-width: 8.75rem }

  .score-grid.compact :is(th, td) { font-size: 0.8125rem }
  .score-grid.compact :is(th, td):nth-child(n + 2) { padding-inline: 0.25rem; white-space: normal }
  .score-grid.compact th { hyphens: auto }
  .score-grid.compact .score { max-width: 5.25rem; padding-inline: 0.25rem; font-size: inherit }
  .score-grid.compact .grid-total { padding-left: 0.25rem }
}

/* One score's dialog. */
.large-figure { font-size: 1.75rem }
.reasons dt { color: var(--muted-foreground); font-size: 0.875em }
.reasons dd { margin: 0 0 0.75rem }
.slider-scale {
  display: flex;
  justify-content: space-between;
  margin-inline: 0.5rem;
  color: var(--muted-foreground);
  font-size: 0.75rem;
}
.slider-scale span { width: 1rem; text-align: center }

/* Trying out results. The outcome stays in view beside the list. */
.what-if { display: grid; grid-template-columns: 2fr 3fr; align-items: start; gap: 2rem }
.what-if .outcome { position: sticky; top: 4.5rem; order: 1 }
.what-if .list li { flex-wrap: wrap; align-items: center }
.what-if .list li > div { min-width: 11rem }
.what-if .segmented button { min-width: 1.75rem; padding-inline: 0 }
.what-if [aria-pressed=true] { background: var(--primary); color: var(--primary-foreground) }

@media (max-width: 60rem) {
  .what-if { grid-template-columns: minmax(0, 1fr) }
  .what-if .outcome { position: static; order: 0 }
  .what-if figcaption { display: none }
}

/* Investigations. */
.suggestion .card { max-width: 46rem }
.investigations .row-buttons { gap: 0.25rem }
.planned { max-width: 14rem; padding-block: 0.25rem }
.deadline { flex: none; text-align: end }
.replaced { margin-top: -0.875rem }

/* The history. */
.history li { align-items: center }
.history .badge { margin: 0.25rem 0.375rem 0 0; white-space: normal }
.history time { white-space: nowrap }

/* The final choice. */
.choice-form { max-width: 46rem; margin-top: 2rem }
.choice-form > p { max-width: none; margin: 0 }
.decision {
  display: flex;
  gap: 1rem;
  padding: 1.25rem;
  border-radius: var(--radius);
  background: var(--success-soft);
}
.decision > svg { flex: none; width: 1.5rem; height: 1.5rem; color: var(--success) }
.decision h2 { font-size: 1.375rem }
.decision small { color: var(--muted-foreground) }

@import "stet/look";

@palette { color: #24446e; gray: warm }

:root {
  --radius: 6px;
  --font-heading: "Iowan Old Style", "Palatino Linotype", Palatino, Georgia, "Liberation Serif", serif;

  /* Wax is only for seals, and parchment only for what nobody else can see. */
  --wax: light-dark(#96282f, #b8434a);
  --parchment: light-dark(#fbf6e9, #26221a);
  --parchment-edge: light-dark(#e2d3a8, #4f452d);
  --parchment-ink: light-dark(#6f5513, #dcc384);
}

h1, h2, h3 { font-family: var(--font-heading); letter-spacing: -0.01em }
h1 { font-size: 2rem }
h2 { font-size: 1.5rem }
h3 { font-size: 1.2rem }
main { overflow-wrap: anywhere }
main.narrow > form { max-width: none }

.wax {
  display: inline-grid;
  flex: none;
  place-items: center;
  width: 2em;
  height: 2em;
  border-radius: 48% 52% 50% 50% / 52% 47% 53% 48%;
  background: var(--wax);
  color: #fff;
  outline: 1px solid #fff6;
  outline-offset: -0.27em;
}
.wax svg { width: 0.9em; height: 0.9em; color: inherit }

.signed-out { visibility: hidden }

/* Text that someone typed, with their line breaks. */
.prose { max-width: 48rem; white-space: pre-line }

/* A confirmation's detail is plain text, which may have paragraphs. */
dialog p { white-space: pre-line; overflow-wrap: anywhere }

.with-aside { display: grid; gap: 1.5rem 2.5rem; align-items: start }
.with-aside[hidden] { display: none }

/* Clauses, set out as in a term sheet. */
.terms { display: block }
.terms > div { display: grid; gap: 0.25rem 1.5rem; padding-block: 0.85rem; border-top: 1px solid var(--border); align-items: baseline }
.terms dt { color: var(--foreground); font: 600 1.1rem var(--font-heading) }
.terms dd { margin: 0 }
.terms ol { margin: 0; padding-inline-start: 1.4em; list-style: lower-alpha }
.terms ::marker { color: var(--muted-foreground) }

.conflicts ul, .red-lines ul { margin: 0.25rem 0 0; padding-inline-start: 1.4em }

@media (min-width: 36rem), print {
  .terms > div { grid-template-columns: 2fr 3fr }
}

@media screen and (min-width: 56rem) {
  .with-aside { grid-template-columns: minmax(0, 1fr) 22rem }
}

.package { padding: 0.75rem 1.5rem; border-top: 3px solid var(--primary) }
.package > div:first-child { border-top: 0 }
.package dd { font-size: 1.05rem }
.package.lapsed { border-top-color: var(--border); color: var(--muted-foreground) }

.private { padding: clamp(0.75rem, 3vw, 1.5rem); border: 1px solid var(--parchment-edge); border-radius: 10px; background: var(--parchment) }
.private-label {
  display: flex;
  gap: 0.4rem;
  align-items: center;
  color: var(--parchment-ink);
  font-size: 0.75rem;
  font-weight: 600;
  letter-spacing: 0.06em;
  text-transform: uppercase;
}

/* Names on one side, and their values on the other. */
.figures { display: block }
.figures > div { display: flex; gap: 1rem; align-items: baseline; justify-content: space-between; padding-block: 0.15rem }
.figures dd { margin: 0; overflow-wrap: normal; text-align: end; font-variant-numeric: tabular-nums }
.figures + h4 { margin-top: 0.75rem }
.totals dd { font-weight: 600 }

/* Too wide for the list of matters to be cards, and too narrow for each cell to have one line. */
@media (48rem < width <= 70rem) {
  .matters :is(td, .badge) { white-space: normal; overflow-wrap: normal }
  .matters :is(th, td) + :is(th, td) { padding-inline: 0.5rem }
}

/* At this width the look moves the navigation to the bottom, where it's 3.5rem high. */
@media (max-width: 48rem) {
  .toasts { --toasts-inset: auto 1rem calc(4.5rem + env(safe-area-inset-bottom)) auto }
}

@media print {
  .screen-only { display: none }

  /* A seal's confirmation lists red lines, and its refusal may speak of them. */
  dialog.confirm p, .private .form-error { display: none }
}

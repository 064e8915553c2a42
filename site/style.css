@import "stet/look";

@palette { color: #14747c; gray: warm }

:root {
  --font-heading: "Iowan Old Style", "Palatino Linotype", Palatino, Georgia, serif;
  --radius: 10px;
  --paper: light-dark(#f7f0e1, #131c1e);
  --sheet: light-dark(#fffcf5, #1c282b);
  --line: light-dark(#e2d7bf, #33464a);
  --well: light-dark(#f3ecdc, #152023);
  --on-note: #1d1a19;
}

/* Each note has its color wherever it appears. */
.note-c { --note: #f4705f; }
.note-d { --note: #f79d48; }
.note-e { --note: #f5d04c; }
.note-f { --note: #a9d65c; }
.note-g { --note: #4fcb9b; }
.note-a { --note: #5cbbee; }
.note-b { --note: #9b9df5; }
.note-high_c { --note: #d78df0; }
.note-high_d { --note: #f78fc4; }
.note-high_e { --note: #f1e4d3; }

html, body { background: var(--paper); }

main {
  display: grid;
  grid-template-columns: minmax(0, 1fr) 23.5rem;
  gap: 0.875rem 1rem;
  align-items: start;

  /* The picture grows with the width, so a short window gets a narrower page. */
  max-width: clamp(68rem, 164vh, 100rem);
  margin-inline: auto;
  padding: 0.875rem 1.25rem 2rem;
}

.masthead {
  grid-column: 1 / -1;
  display: flex;
  flex-wrap: wrap;
  gap: 0.5rem 1rem;
  align-items: center;
  justify-content: space-between;
}

.masthead h1 { font-size: 1.75rem; line-height: 1.15; }
.masthead p { margin: 0; }
.masthead .row { --gap: 0.125rem; }

.stage {
  overflow: hidden;
  border: 1px solid var(--line);
  border-radius: 14px;
  background: var(--sheet);
}

.column { display: grid; grid-template-columns: minmax(0, 1fr); gap: 0.75rem; }

.panel {
  display: grid;
  grid-template-columns: minmax(0, 1fr);
  gap: 0.625rem;
  padding: 0.625rem 0.875rem 0.875rem;
  border: 1px solid var(--line);
  border-radius: 14px;
  background: var(--sheet);
}

.panel > header { display: flex; gap: 0.25rem; align-items: center; min-height: 2rem; }
.panel > header > h2 { margin: 0 0.375rem 0 0; font-size: 1.125rem; }
.panel > header > p { flex: 1; margin: 0; color: var(--muted-foreground); }
.hint { margin: 0; color: var(--muted-foreground); }

.move-stack, li:has(> .move-stack) { --move: light-dark(#9a531c, #f0b37c); }
.move-unstack, li:has(> .move-unstack) { --move: light-dark(#7249a3, #c9aef0); }
.move-rinse, li:has(> .move-rinse) { --move: light-dark(#0f6e86, #77d2e6); }
.move-rest, li:has(> .move-rest) { --move: light-dark(#6a665e, #b5b3aa); }

.tune { display: inline-flex; gap: 2px; vertical-align: middle; }

.dot {
  display: grid;
  place-items: center;
  width: 1.625rem;
  height: 1.625rem;
  border-radius: 50%;
  background: var(--note);
  box-shadow: inset 0 0 0 1px #0003;
  color: var(--on-note);
  font-size: 0.75rem;
}

.strip { display: flex; flex-wrap: wrap; gap: 2px; }

.strip > span {
  display: flex;
  align-items: center;
  height: 1.25rem;
  padding-inline: 0.1875rem;
  border-radius: 4px;
  background: color-mix(in oklab, var(--move), var(--sheet) 86%);
  color: var(--move);
  font-size: 0.6875rem;
  font-weight: 700;
}

.strip svg { width: 0.75rem; height: 0.75rem; }

/* In one column, the chart goes last, so that the controls stay near the picture. */
@media (width < 60rem) {
  main { grid-template-columns: minmax(0, 1fr); gap: 0.75rem; max-width: 48rem; }
  .column { display: contents; }
  .panel:has(.journeys) { order: 1; }
}

@media (width < 36rem) {
  main { padding-inline: 0.5rem; }
  .masthead { padding-inline: 0.375rem; }
  .masthead h1 { font-size: 1.5rem; }
  .masthead button { padding-inline: 0.5rem; }
  .panel { padding-inline: 0.625rem; }
  .dot { width: 1.5rem; height: 1.5rem; }
}

/* On a phone that's held upright, the kitchen stays in view while the controls scroll under it. */
@media (width < 36rem) and (height > 43rem) {
  html { scroll-padding-top: 18rem; }
  .stage { position: sticky; top: 0; z-index: 5; box-shadow: 0 4px 12px #0003; }
}

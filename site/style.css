@import "stet/look";

@palette { color: #1c6b57; gray: warm }

:root {
  --font-heading: "Iowan Old Style", "Palatino Linotype", Charter, Georgia, "DejaVu Serif", serif;
  --radius: 8px;
  --paper: light-dark(#f6f3ec, #141413);
  --sheet: light-dark(#fffefb, #1e1e1c);
  --ink-band: light-dark(#143d33, #102a24);
  --fixed: light-dark(#d99a2b, #c9912f);
  --fixed-text: light-dark(#845400, #e8b964);
  --problem-text: light-dark(#b3261e, #f29b94);
  --gutter: clamp(0.75rem, 3vw, 2rem);
  --page-width: 84rem;
}

html, body { background: var(--paper) }

.masthead {
  display: flex;
  flex-wrap: wrap;
  gap: 0.5rem 1.25rem;
  align-items: center;
  padding: 0.6rem max(var(--gutter), (100% - var(--page-width)) / 2);
  background: var(--ink-band);
  color: #f3efe4;
}

.masthead h1 {
  display: flex;
  gap: 0.5rem;
  align-items: center;
  margin: 0;
  font-size: 1.1rem;
  color: inherit;
}

.masthead .tools { display: flex; gap: 0.25rem; margin-inline-start: auto }
.masthead .tools > button { color: inherit }
.masthead .tools > button:hover { background: #fff2 }
.masthead .tools > button:focus-visible { outline-color: currentColor }

main { padding: 1.25rem max(var(--gutter), (100% - var(--page-width)) / 2) 4rem }

.panel {
  min-width: 0;
  padding: 1rem 1.25rem;
  border: 1px solid var(--border);
  border-radius: calc(var(--radius) + 2px);
  background: var(--sheet);
}

.panel h2 { margin: 0 0 0.5rem; font: 600 1.1rem/1.35 var(--font-heading) }

.panel-head {
  display: flex;
  flex-wrap: wrap;
  gap: 0.5rem 1rem;
  align-items: start;
  justify-content: space-between;
  margin-bottom: 0.75rem;
}

.panel-head hgroup { flex: 1 1 18rem }
.panel-head h2 { margin: 0 }
.panel-head p { margin: 0.15rem 0 0; font-size: 0.85rem; color: var(--muted-foreground) }

[role="tab"] { gap: 0.5rem; font-size: 0.95rem }
[role="tabpanel"] { margin: 0; padding: 0 }

.step-number {
  display: inline-grid;
  place-items: center;
  width: 1.35rem;
  height: 1.35rem;
  border: 1px solid;
  border-radius: 50%;
  font-size: 0.75rem;
}

[aria-selected="true"] .step-number {
  border-color: var(--primary);
  background: var(--primary);
  color: var(--primary-foreground);
}

[role="tab"] .badge { gap: 0; white-space: pre }

@media (width < 44rem) {
  [role="tablist"] { gap: 0; justify-content: space-between }
  [role="tab"] { gap: 0.25rem; font-size: 0.85rem }
  .step-number { display: none }
  .badge-words { position: absolute; clip-path: inset(50%); width: 1px; overflow: hidden }
}

/* The highlighter's colors, for the researcher's words. */
mark {
  padding: 0.1em 0.2em;
  border-radius: 4px;
  color: var(--foreground);
  box-decoration-break: clone;
}

mark.role-quantity { background: light-dark(#e9dffb, #43356b) }
mark.role-price { background: light-dark(#d3efdc, #1f4d35) }
mark.role-timing { background: light-dark(#d7e9fb, #21425f) }

mark.role-unused {
  background: none;
  text-decoration: underline wavy var(--problem-text);
  text-underline-offset: 0.2em;
}

.field-row {
  display: grid;
  grid-template-columns: repeat(2, minmax(0, 1fr));
  gap: 0.75rem;
  align-items: end;
}

.field { display: grid; gap: 0.375rem; font-weight: 500 }
.field-row .month-field { display: grid; grid-template-columns: 3fr 2fr }

@media (width < 30rem) {
  form > .field-row { grid-template-columns: minmax(0, 1fr) }
}

.month-field { display: inline-flex; gap: 0.25rem }
.month-field select { width: auto }

/* The two tables. Their cells are drawn by extra/data_table, so a view's own sheet wouldn't reach them. */
.year-table table { table-layout: auto; width: 100% !important; min-width: 0 !important }
.year-table tr { --row-background: var(--sheet) }

.year-table :is(td, th) {
  height: auto;
  padding: 0.3rem 0.45rem;
  font-variant-numeric: tabular-nums;
}

.year-table th.year {
  vertical-align: top;
  text-align: end;
  color: var(--foreground);
  white-space: nowrap;
}

.year-table th small {
  display: block;
  max-width: 5.6em;
  margin-inline-start: auto;
  white-space: normal;
  line-height: 1.25;
  font-size: 0.72rem;
  font-weight: 400;
  color: var(--muted-foreground);
}

.year-table td:first-child { min-width: min(10rem, 30vw) }
.year-table td:last-child { font-weight: 600 }
.year-table .row-line td { font-size: 0.85em; font-weight: 400; color: var(--muted-foreground) }
.year-table .row-line td:first-child { padding-inline-start: 1.75rem }
.year-table .row-aside td { font-style: italic; font-weight: 400; color: var(--muted-foreground) }
.year-table .row-subtotal td { font-weight: 600; border-top: 1px solid var(--muted-foreground) }
.year-table .row-total { --row-background: color-mix(in oklab, var(--primary) 10%, var(--sheet)) }
.year-table .row-total td { font-weight: 700; border-top: 1px solid var(--foreground) }

.year-table .figure {
  display: inline-block;
  width: auto;
  min-width: 2.5rem;
  margin: -0.15rem -0.4rem;
  padding: 0.15rem 0.4rem;
  border-radius: 5px;
  font: inherit;
  color: inherit;
  text-align: end;
  cursor: pointer;
}

.year-table .figure:hover { background: color-mix(in oklab, var(--primary) 18%, transparent) }

.year-table .figure[aria-pressed="true"] {
  background: var(--primary);
  color: var(--primary-foreground);
}

/* A main column, with a narrow one beside it where there's room. */
.beside { display: grid; grid-template-columns: minmax(0, 1fr); gap: 1rem; align-items: start }

@media screen and (width >= 62rem) {
  .beside { grid-template-columns: minmax(0, 1fr) 22rem }
}

@media print {
  html, body { background: none }
  main { padding: 0 }
  .masthead, [role="tablist"], .project-bar button { display: none }
  .project-bar :is(input, select) { padding: 0; border: 0; background: none; appearance: none }
  .year-table { padding: 0; border: 0 }
  .year-table :is(td, th) { font-size: 8pt }
  .year-table, .timeline { break-inside: avoid }
  .year-table .figure[aria-pressed="true"] { background: none; color: inherit }
}

.line {
  display: flex;
  gap: 0.5rem 1rem;
  margin: 0;
  padding-block: 0.85rem;
  border-top: 1px solid var(--border);
}

.reading { display: grid; flex: 1; gap: 0.35rem; min-width: 0; overflow-wrap: anywhere }
h3 { margin: 0; font-size: 1rem }
h3 .badge { margin-inline-start: 0.35rem; vertical-align: 0.1em }
q { font: italic 0.98rem/1.7 var(--font-heading); white-space: pre-wrap; overflow-wrap: anywhere }

.facts {
  display: flex;
  flex-wrap: wrap;
  gap: 0.2rem 1.1rem;
  margin: 0;
  padding: 0;
  list-style: none;
}

.facts li, .doubt, .problem { display: flex; gap: 0.35rem; margin: 0; font-size: 0.85rem }
.facts li { color: var(--muted-foreground) }
.reading :global(svg) { flex: none; margin-top: 0.15em }
.doubt { color: var(--fixed-text) }
.problem { font-weight: 500; color: var(--problem-text) }

.side { display: flex; flex-direction: column; gap: 0.4rem; align-items: end }
.cost { font-variant-numeric: tabular-nums }
.is-waiting .cost { font-weight: 400; color: var(--muted-foreground) }
.buttons { display: flex; gap: 0.25rem }

@media (width < 40rem) {
  .line { flex-direction: column }
  .side { flex-direction: row; align-items: center }
  .buttons { margin-inline-start: auto }
}

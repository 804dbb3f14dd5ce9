.explainer { position: sticky; top: 1rem; max-height: calc(100dvh - 2rem); overflow: auto }
.period, .amount, .summary, .hint { margin: 0 }
.explainer h2 { margin: 0.15rem 0 0 }
.period { font-size: 0.8rem; color: var(--muted-foreground) }
.amount { font: 600 1.9rem var(--font-heading); color: var(--primary-text) }
.explainer .summary { margin-block: 0.5rem 0.75rem }
.close { position: absolute; inset-block-start: 0.5rem; inset-inline-end: 0.5rem }

.explainer .hint {
  display: flex;
  gap: 0.5rem;
  margin-top: 0.5rem;
  padding: 0.6rem 0.75rem;
  border-radius: var(--radius);
  background: color-mix(in oklab, var(--primary) 10%, transparent);
  color: var(--primary-text);
}

.parts { margin: 0; padding: 0; list-style: none }
.parts li { margin: 0; padding-block: 0.5rem; border-top: 1px solid var(--border) }
.part { display: flex; gap: 1rem; justify-content: space-between; overflow-wrap: anywhere }
.part b { font-variant-numeric: tabular-nums; white-space: nowrap }
.note { margin: 0.3rem 0 0; font-size: 0.85rem; color: var(--muted-foreground) }

/* With no room beside the tables, the panel rises from the bottom when a figure is picked. */
@media (width < 62rem) {
  .explainer {
    position: fixed;
    inset: auto 0 0;
    z-index: 10;
    max-height: 50dvh;
    border-radius: 1rem 1rem 0 0;
    box-shadow: 0 -6px 30px #0003;
  }

  .explainer:not(.is-open) { display: none }
}

@media print { .explainer { display: none } }

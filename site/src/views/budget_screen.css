.gaps {
  display: grid;
  gap: 0.3rem;
  margin: 0;
  padding: 0.65rem 1.25rem;
  border: 1px solid color-mix(in oklab, var(--fixed) 50%, transparent);
  border-radius: var(--radius);
  background: color-mix(in oklab, var(--fixed) 14%, var(--sheet));
  list-style: none;
}

.gaps li { display: flex; gap: 0.5rem; margin: 0; overflow-wrap: anywhere }
.gaps :global(svg) { flex: none; margin-top: 0.15em; color: var(--fixed-text) }

.tap-hint { display: none; margin: 0 }

/* On a narrow screen the explanation is hidden until it's asked for, and then covers the foot of the page. */
@media screen and (width < 62rem) {
  .tap-hint { display: block }
  .tables:has(:global(.is-open)) { padding-bottom: 45dvh }
}

@media print { .table-tools { display: none } }

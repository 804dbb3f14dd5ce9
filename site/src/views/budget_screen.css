.gaps {
  display: grid;
  gap: 0.3rem;
  margin: 0;
  padding: 0.65rem 1.25rem;
  border: 1px solid color-mix(in oklab, var(--fixed) 50%, transparent);
  border-radius: var(--radius);
  background: color-mix(in oklab, var(--fixed) 14%, var(--sheet));
  list-style: none;
}

.gaps li { display: flex; gap: 0.5rem; margin: 0; overflow-wrap: anywhere }
.gaps :global(svg) { flex: none; margin-top: 0.15em; color: var(--fixed-text) }

@media print { .table-tools { display: none } }

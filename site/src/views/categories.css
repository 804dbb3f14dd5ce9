.categories { gap: 0; margin-bottom: 0.75rem; container-type: inline-size }

.categories :global(li) {
  align-items: start;
  padding: 0.25rem 0;
  border: 0;
  background: var(--sheet);
  box-shadow: none;
}

.category {
  display: grid;
  flex: 1;
  grid-template-columns: 11rem minmax(0, 1fr) 4.75rem 2.75rem 1.75rem 8.5rem auto;
  gap: 0.5rem;
  align-items: start;
  min-width: 0;
}

label, .overhead { position: relative; display: grid; gap: 0.25rem; min-width: 0 }

label > span, .overhead > span {
  font-size: 0.8rem;
  font-weight: 500;
  color: var(--muted-foreground);
  white-space: nowrap;
}

.name input { font-weight: 600 }
.keywords input { color: var(--muted-foreground); text-overflow: ellipsis }
.benefits input { text-align: end }
.raises, .is-pay { grid-template-columns: 1fr; justify-items: center }
.raises input, .is-pay input { margin: 0.5rem 0 }

/* In a wide list, the first row's labels serve as headings for the rest. */
@container (width >= 44rem) {
  .categories :global(li:first-child) { margin-top: 1.5rem }
  label > span, .overhead > span { position: absolute; top: -1.45rem }
  :global(li:not(:first-child)) :is(label, .overhead) > span { display: none }
}

@container (width < 44rem) {
  .category {
    grid-template-columns: 4.75rem 2.75rem 1.75rem minmax(0, 1fr) auto;
    padding-block: 0.75rem;
    border-top: 1px solid var(--border);
  }

  .name, .keywords { grid-column: 1 / -1 }
  .remove { margin-top: 1.4rem }
}

/* On a phone there's no room for the overhead beside the rest. */
@container (width < 24rem) {
  .overhead { grid-area: 4 / 1 / 5 / -1 }
  .remove { grid-column: 5 }
}

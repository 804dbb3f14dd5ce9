.lines-screen {
  display: grid;
  grid-template-columns: minmax(0, 1fr);
  gap: 1rem;
  align-items: start;
}

ul { margin: 0; padding: 0; list-style: none }
[tabindex]:focus { outline: none }

.paste { display: grid; gap: 0.75rem; max-width: none }
.paste h2 { margin: 0 }
.paste button { justify-self: stretch }
textarea { min-height: 11rem; max-height: 50dvh }
.legend { margin: 0; font-size: 0.85rem; line-height: 1.7; color: var(--muted-foreground) }

@media (width >= 56rem) {
  .lines-screen { grid-template-columns: 24rem minmax(0, 1fr) }
  .paste { position: sticky; top: 1rem }
}

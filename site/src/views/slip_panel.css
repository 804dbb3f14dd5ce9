.slip { display: flex; flex-direction: column; gap: 0.5rem; align-self: stretch }
.slip h2, p { margin: 0 }
input { width: 100% }
.when { display: flex; gap: 1rem; justify-content: space-between }
.when span { color: var(--muted-foreground) }
.change { font: 600 1.6rem/1.1 var(--font-heading) }
.trials { display: grid; margin: auto -0.5rem 0 }

.trials button {
  flex-wrap: wrap;
  row-gap: 0;
  justify-content: space-between;
  height: auto;
  padding: 0.4rem 0.5rem;
  font-weight: 400;
  font-variant-numeric: tabular-nums;
}

.left-out, .cut-short, .squeezed {
  flex-basis: 100%;
  color: var(--problem-text);
  text-align: end;
  white-space: normal;
}

.row { margin-top: auto }

@media print { .slip { display: none } }

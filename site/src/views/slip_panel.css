.slip { display: flex; flex-direction: column; gap: 0.5rem; align-self: stretch }
.slip h2, p { margin: 0 }
input { width: 100% }
.when { display: flex; gap: 1rem; justify-content: space-between }
.when span { color: var(--muted-foreground) }
.change { font: 600 1.6rem/1.1 var(--font-heading) }
.trials { display: grid; margin: auto -0.5rem 0 }

.trials button {
  justify-content: space-between;
  padding-inline: 0.5rem;
  font-weight: 400;
  font-variant-numeric: tabular-nums;
}

.row { margin-top: auto }

@media print { .slip { display: none } }

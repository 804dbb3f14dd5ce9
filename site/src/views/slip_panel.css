.slip { display: flex; flex-direction: column; gap: 0.5rem }
.slip h2, p { margin: 0 }
input { width: 100% }
.when { display: flex; gap: 1rem; justify-content: space-between }
.when span { color: var(--muted-foreground) }
.change { font: 600 1.6rem/1.1 var(--font-heading) }
.row { margin-top: auto }

/* The reasons scroll, so that the tables don't jump about while the slider is dragged. */
@media screen and (width >= 62rem) {
  .slip { align-self: stretch; min-height: 24rem }
  .reasons { flex: 1 1 0; min-height: 0; overflow: auto }
}

@media print { .slip { display: none } }

.project-bar { display: flex; flex-wrap: wrap; gap: 0.75rem 1.25rem; align-items: end }
label, .start { display: grid; gap: 0.25rem }
label, #start-label, dt { font-size: 0.8rem; font-weight: 500; color: var(--muted-foreground) }
input { font-size: var(--font-size, 0.9rem); color: var(--foreground) }
.title { flex: 1 1 14rem; max-width: 24rem }
.title input { font-weight: 600 }
.start > div { display: flex; gap: 0.25rem }
.length { width: 4.5rem }

.totals { display: flex; gap: 0.9rem; align-items: end; margin: 0; margin-inline-start: auto }
.totals > div { display: block; text-align: end }
dd, .equals { margin: 0; font: 600 1.4rem/1.45 var(--font-heading); white-space: nowrap }
.equals { color: var(--primary-text) }

@media (width < 40rem) {
  .project-bar { column-gap: 0.5rem }
  .title { flex-basis: 100%; max-width: none }
  .length { width: 3.5rem }
  .totals { flex: 1 1 100%; justify-content: space-between }
  .totals > div:first-child { text-align: start }
  dd, .equals { font-size: 1.1rem }
}

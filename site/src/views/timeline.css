.timeline { --names: clamp(6rem, 24%, 12rem); align-self: stretch; print-color-adjust: exact }

.key {
  display: flex;
  flex-wrap: wrap;
  gap: 0.2rem 0.9rem;
  margin: 0.2rem 0 0;
  padding: 0;
  font-size: 0.8rem;
  list-style: none;
}

.key li {
  display: flex;
  gap: 0.35rem;
  align-items: center;
  margin: 0;
  color: var(--muted-foreground);
}

.key i { width: 1rem; height: 0.6rem; border-radius: 3px }

.chart { position: relative }
.backdrop { position: absolute; inset: 0 0 0 var(--names) }

.lane {
  position: relative;
  display: grid;
  grid-template-columns: var(--names) minmax(0, 1fr);
  gap: 0;
  align-items: stretch;
  width: 100%;
  height: 1.9rem;
  padding: 0;
}

.line { border-radius: 4px; cursor: pointer }
.line:hover { background: color-mix(in oklab, var(--foreground) 6%, transparent) }

.name {
  display: flex;
  gap: 0.3rem;
  align-items: center;
  min-width: 0;
  padding-inline-end: 0.6rem;
  font-size: 0.85rem;
}

.name span { overflow: hidden; text-overflow: ellipsis; white-space: nowrap }
.name :global(svg) { flex: none; font-size: 0.85em; color: var(--fixed-text) }
.years .name, .raises .name { font-size: 0.8rem; color: var(--muted-foreground) }
.years + .years { margin-bottom: 0.4rem }
.track { position: relative }

.none {
  position: relative;
  margin: 2rem 0 2rem var(--names);
  text-align: center;
  color: var(--muted-foreground);
}

.project, .raise, .year, .bar { position: absolute; inset-block: 0 }

.project {
  bottom: 1.7rem;
  border-radius: 4px;
  background: color-mix(in oklab, var(--primary) 7%, transparent);
}

.raise { top: 3.8rem; border-left: 1px dashed var(--muted-foreground) }

.raise span {
  position: absolute;
  bottom: 0.35rem;
  left: 0.25rem;
  font-size: 0.75rem;
  color: var(--muted-foreground);
  white-space: nowrap;
}

.year {
  display: grid;
  place-items: center;
  container-type: inline-size;
  border: 1px solid var(--sheet);
  border-radius: 5px;
  font-size: 0.78rem;
  font-weight: 600;
  white-space: nowrap;
}

.year.project_years { background: light-dark(#143d33, #1f5446); color: #f3efe4 }
.year.fiscal_years { background: light-dark(#e4dfd2, #3a3934) }

@container (width < 3.2rem) { .year span { display: none } }

.bar { inset-block: 0.5rem; border-radius: 4px }
.bar.ghost { inset-block: 0.3rem }
.relative { background: light-dark(#3d9a80, #3f9d83) }
.fixed { background: var(--fixed) }
.fixed_start { background: linear-gradient(to right, var(--fixed) 25%, #3d9a80 75%) }
.fixed_end { background: linear-gradient(to left, var(--fixed) 25%, #3d9a80 75%) }
.ghost { border: 1px dashed var(--muted-foreground) }
.stranded { background: repeating-linear-gradient(135deg, #c93c32 0 3px, #f3b9b4 3px 6px) }

@media (prefers-reduced-motion: no-preference) {
  .project, .raise, .year, .bar { transition: left 180ms, width 180ms }
}

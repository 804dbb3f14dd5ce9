.line-editor { width: min(36rem, 100% - 1.5rem); max-width: none }
form { max-width: none }
h2 { margin: 0; font-family: var(--font-heading) }

.preview {
  display: grid;
  gap: 0.25rem;
  padding: 0.7rem 0.9rem;
  border-radius: var(--radius);
  background: var(--paper);
}

.preview p {
  display: flex;
  flex-wrap: wrap;
  gap: 0 1rem;
  justify-content: space-between;
  margin: 0;
}

.preview span {
  display: inline-flex;
  gap: 0.35rem;
  align-items: center;
  color: var(--muted-foreground);
}

.outcome { font-weight: 600 }
.problem { color: var(--problem-text) }

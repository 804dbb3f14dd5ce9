.justification { max-width: 50rem; margin-inline: auto }
select { width: auto }
article.panel { padding: clamp(1rem, 5vw, 3rem) }
article p { margin: 0 0 0.6rem }
article.panel h2 { font-size: 1.7rem; overflow-wrap: anywhere }
.introduction { font: 1rem/1.6 var(--font-heading) }

section {
  margin-top: 1.75rem;
  padding-top: 0.75rem;
  border-top: 2px solid var(--foreground);
  break-inside: avoid;
}

h3 {
  display: flex;
  gap: 1rem;
  justify-content: space-between;
  margin: 0 0 0.25rem;
  font: 600 1.1rem var(--font-heading);
}

@media print {
  .tools { display: none }
  article.panel { padding: 0; border: 0 }
}

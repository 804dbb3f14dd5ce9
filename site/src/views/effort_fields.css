.effort { grid-template-columns: minmax(0, 1fr) }
.effort:has(input) { grid-template-columns: minmax(0, 1fr) 4.5rem }
small:empty { display: none }

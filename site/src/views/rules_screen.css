section:focus { outline: none }
.raise, .pay { display: grid; gap: 0.35rem 0.5rem; align-items: center; margin-bottom: 0.6rem }

.raise {
  grid-template-columns: 5.5rem minmax(0, 1fr);
  padding-bottom: 0.35rem;
  border-bottom: 1px solid var(--border);
}

.raise label { grid-area: 2 / 1 / 3 / 3; justify-self: start; font-weight: 400 }
.raise > button { grid-area: 2 / 2; justify-self: end }
.pay { grid-template-columns: minmax(0, 1fr) 7.5rem auto }
.input { min-width: 0 }

.quoted {
  justify-items: start;
  margin-bottom: 0.75rem;
  padding-bottom: 0.75rem;
  border-bottom: 1px solid var(--border);
}

.quoted p { margin: 0; font-weight: 400 }

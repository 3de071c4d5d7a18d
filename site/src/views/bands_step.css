.name { font-weight: 400 }
.members { display: flex; justify-content: space-between; gap: 0.5rem; padding: 0 0.5rem 0.35rem 2rem }

/* The form stays in view under a long list. */
.merge {
  position: sticky;
  bottom: 0.5rem;
  display: grid;
  gap: 0.5rem;
  padding: 0.75rem;
  border-radius: var(--radius);
  background: var(--selected);
}

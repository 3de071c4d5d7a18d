.name { font-weight: 400 }
.name .badge { max-width: 45%; overflow-wrap: anywhere; white-space: normal }
.groups .name > span { font-weight: 600 }
.members { padding: 0 0.5rem 0.35rem; overflow-wrap: anywhere }

/* The forms stay in view under a long list. */
.ticked {
  position: sticky;
  bottom: 0.5rem;
  display: grid;
  gap: 0.5rem;
  padding: 0.75rem;
  border-radius: var(--radius);
  background: var(--selected);
}

.ticked form { display: grid; grid-template-columns: minmax(0, 1fr) auto; gap: 0.5rem; align-items: end }
.ticked :is(input, select) { width: 100%; min-width: 0 }
.ticked button { align-self: end }

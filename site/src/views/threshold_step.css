input[type=number] { width: 7rem; font-size: 1.25rem; font-weight: 600 }

.costs { display: grid; gap: 0.2rem }

.cost {
  display: grid;
  grid-template-columns: 1.4rem 1fr 5.5rem;
  align-items: center;
  gap: 0.6rem;
  padding: 0.35rem 0.5rem;
  border-radius: var(--radius);
  text-align: right;
}

.cost[aria-pressed=true] { background: var(--selected) }
.meter { display: flex; overflow: hidden; border-radius: 2px; background: var(--accent) }
.meter .bar { width: 0; border: 0; border-radius: 0 }

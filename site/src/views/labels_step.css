.strays { display: grid; gap: 0.35rem; padding: 0; list-style: none }

.strays li {
  display: flex;
  align-items: center;
  gap: 0.25rem;
  margin: 0;
  padding: 0.4rem 0.4rem 0.4rem 0.7rem;
  border-radius: var(--radius);
  background: var(--warning-soft);
}

.strays p { flex: 1; overflow-wrap: anywhere }
.strays button:not(.ghost) { border-color: var(--input); background: var(--card) }
.spelling { margin: 0 0 0.4rem 0.5rem; border-radius: 1rem; font-size: 0.8125rem }

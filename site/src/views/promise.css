.promise {
  display: flex;
  flex-wrap: wrap;
  gap: 0.5rem 2.5rem;
  margin-top: auto;
  padding-top: 0.75rem;
  border-top: 1px solid var(--border);
  font-size: 0.8125rem;
}

ul { margin: 0; padding: 0; list-style: none }
li { display: flex; gap: 0.4rem; margin: 0 }
li :global(svg) { flex: none; margin-top: 0.15rem; color: var(--success) }
p { flex: 1 1 16rem; margin: 0; color: var(--muted-foreground) }

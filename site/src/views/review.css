.summary { display: flex; flex-wrap: wrap; gap: 0.25rem 1.5rem; margin: 0; padding: 0; list-style: none }
.summary li { margin: 0; color: var(--muted-foreground) }
.summary strong { color: var(--foreground); font-size: 1.1rem }
.summary .bar { width: 1.5rem; margin: -0.2rem 0.5rem 0 0 }

.summary .pin { margin-right: 0.35rem; color: var(--kept) }

.overruled { color: var(--kept); font-weight: 600 }
.leaks { background: var(--destructive-soft); color: var(--destructive); font-weight: 600 }

.hint {
  display: flex;
  align-items: center;
  gap: 0.75rem;
  padding: 0.9rem 1rem;
  border: 1px dashed var(--input);
  border-radius: var(--radius);
}

.hint p { flex: 1; margin: 0 }

/* On a narrow screen the reason stays in view, however long the table is. */
@media (max-width: 60rem) {
  .dock:not(:has(.hint)) { position: sticky; bottom: 0.5rem; z-index: 5 }
}

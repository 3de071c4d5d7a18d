.summary { display: flex; flex-wrap: wrap; gap: 0.25rem 1.5rem; margin: 0; padding: 0; list-style: none }
.summary li { margin: 0; color: var(--muted-foreground) }
.summary strong { color: var(--foreground); font-size: 1.1rem }
.summary .bar { width: 1.5rem; margin: -0.2rem 0.5rem 0 0 }

.cells {
  --background: var(--card);
  flex: 0 1 auto;
  min-height: 6rem;
  max-height: 75dvh;
  margin: 0;
  padding: 0;
  border: 1px solid var(--border);
  border-radius: var(--radius);
  background: var(--card);
}

/* The package can't measure cells that it doesn't draw, so the browser sizes the columns. */
.cells :global(table) { table-layout: auto !important; width: 100% !important; min-width: 0 !important }
.cells :global(:is(col, th)) { width: auto !important; min-width: 0 !important }
.cells :global(thead th) { padding-inline: 0.6rem; color: var(--foreground); font-weight: 600 }

.cells :is(td, th) { height: 2rem; padding: 0 0.6rem; border-bottom: 1px solid var(--border) }
.cells th { color: var(--foreground); white-space: nowrap }
.cells td { text-align: right; font-variant-numeric: tabular-nums }
.cells .zero { color: var(--muted-foreground) }
.cells :is(td.total, .total > *) { font-weight: 600; background: var(--muted) }

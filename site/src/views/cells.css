.cells {
  --background: var(--card);
  --label-width: 40cqw;
  container-type: inline-size;
  flex: 0 1 auto;
  min-height: 6rem;
  max-height: 75dvh;
  margin: 0;
  padding: 0;
  border: 1px solid var(--border);
  border-radius: var(--radius);
  background: var(--card);
}

/* The package can't measure cells that it doesn't draw, so the browser sizes the columns. */
.cells :global(table) { table-layout: auto !important; width: 100% !important; min-width: 0 !important }
.cells :global(:is(col, th)) { width: auto !important; min-width: 0 !important }
.cells :global(thead th) { padding-inline: 0.35rem; color: var(--foreground); font-weight: 600 }

/* The row labels stay put, so they have to leave room for a column. A cell's reason has them whole. */
.cells :global(th) { max-width: var(--label-width); overflow: hidden; text-overflow: ellipsis }

.cells :is(td, th) { height: 2rem; padding: 0 0.35rem; border-bottom: 1px solid var(--border) }
.cells th { color: var(--foreground); white-space: nowrap }
.cells td { padding: 0 }
.cells :global(tr > th:first-child) { padding-left: 0.6rem }
.cells .zero { color: var(--muted-foreground) }
.cells :is(td.subtotal, .subtotal > *) { font-weight: 600; font-style: italic; background: var(--muted) }
.cells :is(td.total, .total > *) { font-weight: 600; background: var(--muted) }
.cells tr td.in-line { background: color-mix(in srgb, var(--primary) 9%, var(--card)) }

.cells button {
  display: block;
  width: 100%;
  height: 100%;
  min-height: 0;
  padding: 0 0.35rem;
  border-radius: 3px;
  font: inherit;
  font-variant-numeric: tabular-nums;
  text-align: right;
  white-space: nowrap;
  outline-offset: -2px;
  scroll-margin: 3rem 0 0 var(--label-width);
}

.cells button[aria-pressed=true] { outline: 2px solid var(--ring) }
.cells .covered button { outline: 2px dashed var(--ring) }
.cells .bar { margin-top: -3px }
.kept { margin-right: 0.25rem; color: var(--kept) }
.leak { margin-right: 0.25rem; color: var(--destructive) }

/* This leaves room for the reason, which covers the foot of a narrow screen. */
@media (max-width: 60rem) {
  .cells button { scroll-margin-bottom: 22rem }
}

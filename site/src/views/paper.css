.paper {
  margin: 0;
  padding: clamp(1rem, 2vw, 2.5rem);
  background: var(--card);
  box-shadow: 0 1px 2px rgb(0 0 0 / 0.15), 0 6px 24px rgb(0 0 0 / 0.07);
  font-family: var(--font-heading);
}

figcaption { margin: 0 0 0.75rem; color: inherit; font-size: 1.4rem; font-weight: 700 }
.scroller { overflow-x: auto }
table { width: 100%; margin: 0; border-block: 2px solid; border-collapse: collapse }

th, td {
  height: auto;
  padding: 0.25rem 0.35rem;
  border: 0;
  color: inherit;
  font-size: 0.95rem;
  font-weight: inherit;
  font-variant-numeric: lining-nums tabular-nums;
  text-align: right;
}

th:first-child { text-align: left; white-space: nowrap }
thead tr { border-bottom: 1px solid; font-weight: 700; vertical-align: bottom }
.total { border-top: 1px solid; font-weight: 700 }

/* A printer may leave the tint out, so a subtotal stands out by its type too. */
.subtotal { background: var(--muted); font-weight: 700; font-style: italic }

p { margin: 0.75rem 0 0; font-style: italic }

@media print {
  .paper { padding: 0; background: none; box-shadow: none }
  .scroller { overflow: visible }
  th, td { padding-inline: 0.3rem; font-size: 9pt }
  th:first-child { white-space: normal }
}

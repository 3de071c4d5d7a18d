@import "stet/look";

@palette { color: #1f5c66; gray: warm }

:root {
  --radius: 6px;
  --font-heading: "Iowan Old Style", Charter, Georgia, "Liberation Serif", serif;
  --desk: light-dark(#f6f3ec, #151412);
  --small: light-dark(#a3282b, #f0787a);
  --cover: light-dark(#b97a12, #e3ad4e);
  --by-hand: light-dark(#3b56a6, #93a9f0);
  --kept: light-dark(#1d7347, #6fcf9b);
}

body { background: var(--desk) }

/* The frame */

.masthead {
  display: flex;
  align-items: center;
  gap: 1.5rem;
  padding: 0.6rem 1.25rem;
  border-bottom: 1px solid var(--border);
  background: var(--card);

  h1, p { display: flex; align-items: center; gap: 0.5rem; margin: 0 }
  h1 { font-size: 1.35rem }
  p { font-size: 0.8125rem }
  .history { display: flex; margin-left: auto }

  @media (max-width: 60rem) {
    gap: 0;
    h1 { font-size: 1.15rem }
    p { display: none }
  }
}

/* The logo is three lines of a table, and the middle one is hidden. */
.logo {
  flex: none;
  width: 1.4rem;
  height: 1.15rem;
  padding: 3px 0 3px 0.45rem;
  border-block: 2px solid;
  background: var(--small) content-box;
}

.steps { background: var(--card) }
.result, .sheet-panel { display: flex; flex-direction: column; gap: 0.75rem; min-width: 0 }
.result { padding: 0.5rem 1.25rem 1rem }
.result [role=tablist] { flex: none }
.sheet-panel { flex: 1; min-height: 0; margin: 0; padding: 0 }

@media screen and (min-width: 60rem) {
  .app { display: grid; grid-template-rows: auto minmax(0, 1fr); height: 100dvh }
  .app > main { display: grid; grid-template: minmax(0, 1fr) / 23rem minmax(0, 1fr) }
  .steps { border-right: 1px solid var(--border) }
  .steps, .result { overflow-y: auto }
}

/* A bar stands for a hidden count. Each reason has a pattern as well as a color. */

.bar {
  position: relative;
  display: inline-block;
  flex: none;
  width: 2.1rem;
  height: 0.95rem;
  border: 1.5px solid;
  border-radius: 2px;
  vertical-align: middle;

  &.is-small { color: var(--small); background: currentColor }
  &.is-by_hand { color: var(--by-hand); border-width: 3px }
  &.is-cover {
    color: var(--cover);
    background: repeating-linear-gradient(135deg, currentColor 0 2px, transparent 2px 5px);
  }
}

/* The steps */

.steps [role=tablist] {
  position: sticky;
  top: 0;
  z-index: 2;
  gap: 0;
  padding-inline: 0.5rem;
  background: var(--card);
  counter-reset: step;
}

.steps [role=tab] {
  position: relative;
  flex: auto;
  flex-direction: column;
  gap: 0.15rem;
  height: auto;
  padding: 0.65rem 0 0.45rem;
  font-size: 0.8125rem;

  .badge {
    position: absolute;
    top: 0.3rem;
    left: calc(50% + 0.35rem);
    min-height: 0;
    padding: 0 0.3rem;
    border-radius: 1rem;
    background: var(--warning);
    color: var(--card);
    font: 700 0.625rem/0.95rem var(--font-sans);
  }

  &::before {
    counter-increment: step;
    content: counter(step) / "";
    width: 1.4rem;
    border-radius: 50%;
    background: var(--accent);
    line-height: 1.4rem;
  }

  &[aria-selected=true]::before { background: var(--primary); color: var(--primary-foreground) }
}

.step {
  display: flex;
  flex-direction: column;
  gap: 1rem;
  margin: 0;
  padding: 1rem 1.25rem 1.25rem;

  h2 { font: 700 1.4rem/1.2 var(--font-heading) }
  h3 { font: 600 1em var(--font-sans); letter-spacing: 0 }
  h2, h3, p, ul, hgroup { margin: 0 }
  hgroup p { margin-top: 0.25rem }
  .stack { gap: 0.5rem }
  .stack > * { margin-block: 0 }
  legend { padding-bottom: 0.5rem; font-weight: 600 }
  .next { align-self: end }
}

.sides {
  display: flex;
  width: 100%;

  button { flex: 1; min-width: 0; overflow: hidden }
}

.names {
  padding: 0;
  list-style: none;

  li { margin: 0 }
  li:not(:empty) { border-bottom: 1px solid var(--border) }

  .name {
    display: flex;
    align-items: center;
    gap: 0.5rem;
    width: 100%;
    padding: 0.35rem 0.5rem;
    text-align: left;

    > span:first-of-type { flex: 1; overflow-wrap: anywhere }
  }
}

/* Only the published table is printed, since everything else may hold a small count. */

@media screen {
  .print-only { display: none }
}

@media print {
  :root, body { background: white; color: black }
  .result { padding: 0 }
  body :not(.paper, .paper *, :has(.paper)) { display: none !important }
}

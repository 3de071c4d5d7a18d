.inspector {
  --tone: var(--foreground);
  display: grid;
  grid-template-columns: auto minmax(0, 1fr) auto;
  gap: 1rem;
  align-items: start;
  padding: 0.75rem 0.5rem 0.75rem 1rem;
  border: 1px solid var(--border);
  border-radius: var(--radius);
  background: var(--card);
  box-shadow: 0 2px 12px rgb(0 0 0 / 0.08);

  /* Long labels would otherwise cover the table, or push it out of sight. */
  max-height: 50dvh;
  overflow-y: auto;
}

.is-small { --tone: var(--small) }
.is-cover { --tone: var(--cover) }
.is-by_hand { --tone: var(--by-hand) }

h2, p, dl, dt, dd { margin: 0 }
h2 { display: flex; flex-wrap: wrap; align-items: center; gap: 0.25rem 0.6rem; font-size: 1.15rem }
.badge { font: 0.75rem/1.5 var(--font-sans); letter-spacing: 0 }

.true-count { display: grid; justify-items: center; min-width: 4rem }
.true-count strong { color: var(--tone); font: 700 2.25rem/1.1 var(--font-heading) }
.true-count small { display: flex; align-items: center; gap: 0.2rem; color: var(--muted-foreground) }

.about { display: grid; gap: 0.4rem; overflow-wrap: anywhere }
.about button { justify-self: start; height: auto; white-space: normal }
dl { display: grid; grid-template-columns: fit-content(50%) 1fr; gap: 0.1rem 0.75rem; font-size: 0.8125rem }
dt { color: var(--muted-foreground); font-weight: 400 }

.leak {
  display: grid;
  gap: 0.4rem;
  padding: 0.5rem 0.75rem;
  border-radius: var(--radius);
  background: var(--destructive-soft);
}

.leak button { background: var(--card) }

/* This is the room that a chosen cell leaves below it. */
@media (max-width: 60rem) {
  .inspector { max-height: min(21rem, 50dvh) }
}

/* A long count goes above the reason, which it would leave no room for. */
@media (max-width: 40rem) {
  .inspector { position: relative; display: flex; flex-wrap: wrap; gap: 0.5rem; padding-inline: 0.5rem 2.4rem }
  .inspector > button { position: absolute; right: 0.5rem }
  .about { flex: 1 1 9rem }
  dl { grid-template-columns: 1fr }
}

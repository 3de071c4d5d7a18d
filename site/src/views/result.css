.no-table { display: grid; gap: 1.5rem; max-width: 34rem; margin: auto; padding-block: 2rem }
.no-table p { margin: 0; font: 1.4rem/1.3 var(--font-heading); text-align: center; text-wrap: balance }
.no-table button { justify-self: center }

.layouts { display: flex; flex-wrap: wrap; justify-content: center; gap: 1rem }
.layouts figure { margin: 0 }
.layouts pre { margin: 0.35rem 0 0; border: 1px solid var(--border); background: var(--card) }

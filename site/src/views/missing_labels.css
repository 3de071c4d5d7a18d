.missing { display: grid; justify-items: start; gap: 0.5rem }
.missing ul { width: 100%; max-height: 16rem; padding: 0; overflow-y: auto; list-style: none }
.missing li { display: flex; align-items: start; gap: 0.5rem; margin: 0; padding-block: 0.2rem }
.missing li p { flex: 1; font-weight: 600; overflow-wrap: anywhere }
.missing button { border-color: var(--input); background: var(--card) }

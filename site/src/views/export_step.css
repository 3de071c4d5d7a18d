.private { padding: 0.75rem; border: 1px dashed var(--input); border-radius: var(--radius) }

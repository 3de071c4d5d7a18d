textarea {
  field-sizing: fixed;
  width: 100%;
  height: 15rem;
  font: 0.8125rem/1.5 ui-monospace, "Liberation Mono", monospace;
}

.problems { display: grid; gap: 0.4rem; padding: 0; list-style: none; overflow-wrap: anywhere }
.layout { display: grid; grid-template-columns: minmax(0, 1fr) auto; gap: 0.5rem; align-items: end }

@media (max-width: 60rem) {
  textarea { height: 7rem }
}

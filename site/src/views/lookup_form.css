textarea {
  field-sizing: fixed;
  width: 100%;
  height: 6rem;
  font: 0.8125rem/1.5 ui-monospace, "Liberation Mono", monospace;
}

form button { align-self: start; justify-self: start }
.alert { max-height: 12rem; overflow-y: auto; overflow-wrap: anywhere }

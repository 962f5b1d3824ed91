header {
  display: grid;
  grid-template-columns: minmax(0, 1fr) 9rem;
  gap: 0.75rem;
}

header :global(input) { font-family: var(--mono) }

.fields { gap: 0 }

.fields :global(li) {
  gap: 0;
  padding: 2px 0;
  border: 0;
}

.fields :global(li > button) {
  width: 1.5rem;
  min-width: 0;
  height: 1.75rem;
  min-height: 0;
  margin: 0;
  padding: 6px 7px;
}

/* This leaves room for a row's handle and buttons, so that the headings are over their boxes. */
.above-rows { padding: 0 calc(3.2rem + 4px) 2px 1.5rem }

.field-row, .row-buttons {
  display: flex;
  gap: 2px;
}

.field-row {
  flex: 1;
  min-width: 0;
}

.lit :global(input.name) { border-color: var(--foreground) }
.pin[aria-pressed=true] { color: var(--primary-text) }

@media (max-width: 36rem) {
  .fields :global(li) { padding: 6px 0 }
  .above-rows { padding-right: calc(1.6rem + 2px) }
  .row-buttons { flex-direction: column-reverse }
}

:global(dialog.paste) { width: min(44rem, 100vw - 1rem) }

form {
  --code-min-height: 11rem;
  --code-max-height: 42dvh;
  display: grid;
  grid-template-columns: minmax(0, 1fr);
  gap: 0.85rem;
  max-width: none;
}

.alert {
  margin: 0;
  overflow-wrap: anywhere;
}

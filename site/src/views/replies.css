.replies {
  display: grid;
  gap: 0.6rem;
  outline: none;
}

h3 { margin: 0 }

.reply {
  display: grid;
  grid-template-columns: repeat(3, minmax(0, 1fr));
  align-items: end;
  gap: 0.25rem 0.75rem;
}

code {
  justify-self: start;
  margin-bottom: 0.4rem;
  overflow-wrap: anywhere;
}

.shape {
  display: grid;
  grid-template-columns: repeat(2, minmax(0, 1fr));
  align-items: end;
  gap: 4px;
}

.reply :global(label) {
  gap: 2px;
  color: var(--muted-foreground);
  font-size: 0.78rem;
  overflow-wrap: anywhere;
}

.reply :global(input), .reply :global(select) {
  width: 100%;
  min-width: 0;
  padding-inline: 0.4rem;
  font-family: var(--mono);
}

.reply :global(select) {
  background-position: right 8px center, right 4px center;
  background-size: 4px 4px;
}

/* On a phone, the name has a line of its own. */
@media (max-width: 36rem) {
  .reply { grid-template-columns: repeat(2, minmax(0, 1fr)) }

  code {
    grid-column: 1 / -1;
    margin: 0.3rem 0 0;
  }
}

.advice {
  gap: 0.5rem;
  padding-block: 0.75rem;
}

.has-offer {
  border-color: color-mix(in srgb, var(--primary-text) 45%, transparent);
  background: color-mix(in srgb, var(--selected) 60%, var(--card));
}

header {
  display: flex;
  flex-wrap: wrap;
  align-items: center;
  gap: 0.5rem;
}

h2 { flex: 1 1 18rem }
label { align-self: start }

.order {
  display: flex;
  flex-wrap: wrap;
  gap: 3px;
  margin: 0;
  padding: 0;
  font: 0.72rem var(--mono);
}

.order li {
  display: flex;
  align-items: center;
  gap: 3px;
  margin: 0;
  padding: 4px 5px;
  border-radius: 4px;
  overflow-wrap: anywhere;
}

.order li:not(.tinted) {
  background: var(--card);
  box-shadow: inset 0 0 0 1px var(--border);
  color: var(--muted-foreground);
}

.gains {
  display: grid;
  grid-template-columns: repeat(auto-fit, minmax(17rem, 1fr));
  gap: 0.25rem 2.9rem;
  font-size: 0.82rem;
  white-space: pre-line;
}

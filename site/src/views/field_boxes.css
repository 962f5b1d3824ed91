.boxes {
  display: grid;
  flex: 1;
  grid-template-columns: minmax(0, 1fr) 2.7rem 6rem 6rem 1.6rem;
  align-items: center;
  gap: 3px 6px;
  min-width: 0;
}

.shape {
  display: grid;
  grid-template-columns: 2.7rem minmax(0, 1fr);
  gap: 0 2px;
}

.boxes :global(input), .boxes :global(select) {
  width: 100%;
  min-width: 0;
  height: 1.75rem;
  min-height: 0;
  padding: 0 0.25rem;
  border-color: color-mix(in srgb, var(--input) 45%, transparent);
  box-shadow: none;
  font: 0.8rem var(--mono);
}

.boxes :global(select) {
  padding-left: 0.35rem;
  background-position: right 8px center, right 4px center;
  background-size: 4px 4px;
}

.boxes :global(input[inputmode=numeric]) { text-align: center }

.boxes input.name {
  padding-left: 0.45rem;
  border-color: transparent;
  text-overflow: ellipsis;
}

.busy[aria-pressed=true] { color: light-dark(#c2410c, #ffa066) }

.headings {
  align-items: end;
  color: var(--muted-foreground);
  font-size: 0.72rem;
  text-align: center;
}

.headings .name { text-align: left }

.headings b {
  grid-column: span 2;
  overflow: hidden;
  border-bottom: 1px solid var(--border);
  color: var(--foreground);
  text-overflow: ellipsis;
  white-space: nowrap;
}

/* On a phone, the name has a line of its own. */
@media (max-width: 36rem) {
  .boxes { grid-template-columns: 2.7rem 1fr 1fr 1.6rem }
  .name { grid-column: 1 / -1 }
  .headings .name { display: none }
}

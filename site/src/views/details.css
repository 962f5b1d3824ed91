.offsets :global(:is(th, td)) { background: var(--card) }
.offsets :global(:is(th, td):last-child) { padding-right: 0.75rem }

.offsets :global(td) {
  height: auto;
  padding-block: 0.35rem;
  font: 0.85rem var(--mono);
}

/* Each machine's three columns begin with a rule. */
.offsets :global(:is(th, td):nth-child(3n + 2)) { border-left: 1px solid var(--border) }

.tag {
  padding: 2px 6px;
  border-radius: 4px;
}

.wasted {
  margin-right: -6px;
  background: var(--waste-ground);
  box-shadow: inset 0 0 0 1px var(--waste-stripe);
  color: var(--waste-ink);
  font-weight: 700;
}

.reports {
  display: grid;
  grid-template-columns: repeat(auto-fit, minmax(min(20rem, 100%), 1fr));
  align-items: start;
  gap: 0.85rem;
}

.declaration {
  display: grid;
  grid-template-columns: minmax(0, 1fr);
  gap: 0.5rem;
}

.declaration .alert { overflow-wrap: anywhere }

/* On a phone the long title wraps, so that the third tab is in sight. */
@media (max-width: 36rem) {
  .panel :global([role=tab]) {
    flex: 0 1 auto;
    height: auto;
    white-space: normal;
  }
}

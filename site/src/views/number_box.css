input[aria-invalid=true] { outline: 2px solid var(--destructive) }

/* A click goes through the sentence, to the box that it covers. */
:global(.floating-panel.refusal) { pointer-events: none }

span {
  display: block;
  padding: 0.25rem 0.6rem;
  border: 1px solid var(--destructive);
  border-radius: var(--radius);
  background: var(--card);
  box-shadow: 0 2px 8px rgb(0 0 0 / 0.25);
  color: var(--destructive);
  font-size: 0.9rem;
}

/* What's inside is laid out in its place, and stretches as it would in a phone's footer. */
.held { display: contents }
.held > :global(*) { flex: inherit }

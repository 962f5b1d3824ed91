.page {
  max-width: 94rem;
  margin: 0 auto;
  padding: 1.1rem clamp(0.5rem, 1.6vw, 1.5rem) 3rem;
}

header {
  display: flex;
  flex-wrap: wrap;
  align-items: center;
  justify-content: space-between;
  gap: 0.75rem;
  margin-bottom: 1rem;
}

h1 { font: 700 clamp(1.5rem, 6vw, 1.9rem) / 1.25 Charter, Georgia, serif }

mark {
  padding: 0 0.2em;
  border-radius: 5px;
  background: var(--waste);
  color: inherit;
}

main, .editor, .results, .machines {
  display: grid;
  grid-template-columns: minmax(0, 1fr);
  align-content: start;
  gap: 0.85rem;
}

.alert, .details { grid-column: 1 / -1 }
.machines { grid-template-columns: repeat(auto-fit, minmax(min(19.5rem, 100%), 1fr)) }

@media (min-width: 56rem) {
  main { grid-template-columns: 31rem minmax(0, 1fr) }
}

@media (forced-colors: active) {
  /* Otherwise its word stays black, even on a black ground. */
  mark {
    background: none;
    color: CanvasText;
  }
}

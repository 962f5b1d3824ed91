.summary-bar {
  position: sticky;
  z-index: 5;
  bottom: 0.5rem;
  display: grid;
  grid-column: 1 / -1;
  grid-template-columns: repeat(2, minmax(0, 1fr));
  gap: 0.75rem;
  padding: 0.5rem 0.75rem 0.65rem;
  border: 1px solid var(--input);
  border-radius: 12px;
  background: var(--popover);
  box-shadow: 0 2px 14px #0003;
  font-size: 0.8rem;
}

p { margin: 0 0 0.2rem }

.strip {
  display: flex;
  height: 1.1rem;
  overflow: hidden;
  border-radius: 4px;
  background: var(--waste);
}

@media (min-width: 76rem), print {
  .summary-bar { display: none }
}

@media (forced-colors: active) {
  .strip {
    forced-color-adjust: none;
    border: 1px solid CanvasText;
  }

  .strip .tinted {
    background: Canvas;
    box-shadow: inset 0 0 0 1px CanvasText;
  }
}

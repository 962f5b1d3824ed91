.byte-map {
  font: 0.72rem var(--mono);
  cursor: default;
}

.ruler, .byte-row {
  display: grid;
  grid-template-columns: calc(var(--digits) * 1ch + 6px) repeat(8, minmax(0, 1fr));
  gap: 2px;
}

.ruler {
  padding: 0 5px;
  color: var(--muted-foreground);
  text-align: center;
}

.cache-line {
  position: relative;
  display: grid;
  gap: 2px;
  margin-top: 0.6rem;
  padding: 7px 4px 4px;
  border: 1px solid var(--input);
  border-radius: 7px;
}

.line-name {
  position: absolute;
  top: -0.6em;
  left: 0.4rem;
  padding: 0 0.25rem;
  background: var(--card);
  color: var(--muted-foreground);
  font-size: 0.65rem;
  line-height: 1;
}

.byte-row { height: calc(var(--rows) * 25px - 2px) }

.address {
  justify-self: end;
  padding-right: 3px;
  color: var(--muted-foreground);
  line-height: 23px;
}

.piece, .neighbor {
  grid-column: span var(--span);
  border-radius: 3px;
}

.neighbor { border: 1px dashed var(--border) }

.piece {
  display: flex;
  align-items: center;
  justify-content: center;
  gap: 3px;
  overflow: hidden;
  white-space: nowrap;
}

.piece > span {
  overflow: hidden;
  text-overflow: ellipsis;
  letter-spacing: -0.03em;
}

.piece small { color: inherit; font: inherit }

.padding { background: var(--waste) }

.padding b {
  padding: 0 4px;
  border-radius: 3px;
  background: var(--waste-ground);
  color: var(--waste-ink);
}

.straddling {
  box-shadow: inset 0 0 0 2.5px var(--straddle);
  font-weight: 700;
}

.one-byte {
  gap: 0;
  font-size: 0.62rem;
}

.lit { outline: 2px solid var(--foreground) }

@media (forced-colors: active) {
  .piece {
    forced-color-adjust: none;
    border: 1px solid CanvasText;
    outline-color: CanvasText;
    background-color: Canvas;
    color: CanvasText;
  }

  .straddling {
    background-color: var(--straddle);
    box-shadow: none;
    color: HighlightText;
  }
}

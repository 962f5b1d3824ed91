ul {
  display: flex;
  flex-wrap: wrap;
  gap: 0.25rem 0.9rem;
  margin: 0;
  padding: 0;
  color: var(--muted-foreground);
  font-size: 0.75rem;
}

li {
  display: flex;
  align-items: center;
  gap: 0.3rem;
  margin: 0;
}

.swatch {
  width: 1.1rem;
  height: 0.8rem;
  border-radius: 3px;
}

.wasted { background: var(--waste) }
.split { box-shadow: inset 0 0 0 2px var(--straddle) }

@media (forced-colors: active) {
  .swatch {
    forced-color-adjust: none;
    border: 1px solid CanvasText;
  }

  .split {
    background: var(--straddle);
    box-shadow: none;
  }
}

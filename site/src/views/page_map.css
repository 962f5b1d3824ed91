.page-map {
  display: grid;
  gap: 0.5rem;
  margin-top: 0.25rem;
  font-size: 0.85rem;
}

.tiles {
  display: flex;
  flex-wrap: wrap;
  align-items: center;
  gap: 2px;
}

.tile, .spare {
  width: 12px;
  min-width: 0;
  height: 12px;
  min-height: 0;
  padding: 0;
  border-radius: 2px;
}

.tile { background: light-dark(#b9d9d2, #2f5a54) }

/* The slash tells these apart for someone who can't see red. */
.tile.split {
  background: linear-gradient(135deg, var(--straddle) 45%, var(--card) 0 55%, var(--straddle) 0);
}

.tile:hover, .tile.shown { outline: 2px solid var(--foreground); outline-offset: 0 }
.spare { background: var(--waste) }

.picker {
  display: grid;
  grid-template-columns: 1fr 42%;
  align-items: center;
  margin: -0.35rem 0 -0.6rem;
  color: var(--muted-foreground);
  font-size: 0.85rem;
}

.picker input { width: 100% }

.straddlers {
  margin: 0;
  padding: 0;
  list-style: none;
  overflow-wrap: anywhere;
}

.straddlers b { font-family: var(--mono) }

@media (forced-colors: active) {
  /* The chosen tile's ring needs clear ground on both sides, since it's in the tiles' own ink. */
  .tiles { gap: 5px }
  .tile:hover, .tile.shown { outline-color: CanvasText; outline-offset: 1px }

  .tile, .spare {
    forced-color-adjust: none;
    border: 1px solid CanvasText;
  }

  .tile { background: Canvas }
  .tile.split { background: var(--straddle) }
}

@import "stet/look";

@palette { color: #0f766e; gray: warm }

:root {
  --font-size: 14px;
  --radius: 6px;
  --mono: ui-monospace, "SF Mono", Menlo, Consolas, "Liberation Mono", monospace;
  --paper: light-dark(#f6f3ec, #151412);

  /* Amber stripes always mean wasted bytes, and red always means a straddle. */
  --waste-ink: light-dark(#7a4b00, #ffd27a);
  --waste-ground: light-dark(#fff6dc, #2c2310);
  --waste-stripe: light-dark(#f5c95c, #77591a);
  --waste: repeating-linear-gradient(135deg, var(--waste-stripe) 0 3px, var(--waste-ground) 3px 7px);
  --straddle: light-dark(#d11f2f, #ff6b72);
}

/* Forced colors take away backgrounds and shadows. So there, each mark is drawn in the person's own
   colors: a field is an outline, waste is hatched, and a straddle is filled. */
@media (forced-colors: active) {
  :root {
    --waste-ink: CanvasText;
    --waste-ground: Canvas;
    --waste: repeating-linear-gradient(135deg, CanvasText 0 1.5px, Canvas 1.5px 4.25px);
    --straddle: Highlight;
  }
}

html, body { background: var(--paper) }

/* A box that gets the focus is scrolled clear of the summary bar. */
html { scroll-padding-bottom: 5.5rem }

.panel :is(h2, h3, p) { margin: 0 }

h2 { font-size: 1.15rem }

h3 {
  font-size: 0.75rem;
  letter-spacing: 0.06em;
  text-transform: uppercase;
  color: var(--muted-foreground);
}

.panel {
  position: relative;
  display: flex;
  flex-direction: column;
  gap: 0.75rem;
  min-width: 0;
  padding: 1rem;
  border: 1px solid var(--border);
  border-radius: 12px;
  background: var(--card);
}

/* An element in a field's color, which it's given as --hue. */
.tinted {
  background: light-dark(oklch(0.88 0.075 var(--hue)), oklch(0.42 0.075 var(--hue)));
  color: light-dark(oklch(0.28 0.06 var(--hue)), oklch(0.96 0.025 var(--hue)));
}

@media (max-width: 36rem) {
  .panel { padding: 0.75rem }
}

/* The small buttons at the end of a field's row. */
button.toggle {
  width: 1.6rem;
  min-width: 0;
  height: 1.75rem;
  min-height: 0;
  padding: 0;
  color: var(--input);
}

button.toggle[aria-pressed=true] { background: color-mix(in srgb, currentColor 14%, transparent) }

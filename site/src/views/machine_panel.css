header {
  display: flex;
  align-items: center;
  justify-content: space-between;
  gap: 0.6rem;
  margin: -0.25rem -0.4rem -0.25rem 0;
}

header h2 {
  overflow: hidden;
  text-overflow: ellipsis;
  white-space: nowrap;
}

.figures {
  display: flex;
  flex-wrap: wrap;
  justify-content: center;
  gap: 0.25rem 2.4rem;
  margin: 0;
  text-align: center;
}

.figures > div {
  position: relative;
  display: flex;
  flex-direction: column-reverse;
  min-width: 3.6rem;
}

.figures dd {
  margin: 0;
  font: 700 1.9rem / 2.1rem var(--mono);
}

.figures dt {
  color: var(--muted-foreground);
  font-size: 0.75rem;
}

.plus::before, .equals::before {
  position: absolute;
  top: 0;
  right: 100%;
  width: 2.4rem;
  color: var(--muted-foreground);
  font: 1.3rem / 2.1rem var(--mono);
}

.plus::before { content: "+" }
.equals::before { content: "=" }
.wasted dd { color: light-dark(#b26a00, #ffc451) }

.footprint {
  padding: 0.3rem;
  border-radius: var(--radius);
  background: var(--paper);
  text-align: center;
}

.previewing { border: 1px dashed var(--primary-text) }

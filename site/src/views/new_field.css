.new-field {
  flex-flow: row wrap;
  align-items: center;
  justify-content: space-between;
}

.segmented button { font: 0.75rem var(--mono) }

form {
  display: grid;
  grid-template-columns: minmax(0, 1fr);
  gap: 0.75rem;
  width: 100%;
}

.places {
  display: grid;
  grid-auto-columns: minmax(0, 1fr);
  grid-auto-flow: column;
  gap: 0.75rem;
}

.place button {
  width: 100%;
  margin-bottom: 0.35rem;
}

.place button span {
  overflow: hidden;
  text-overflow: ellipsis;
  white-space: nowrap;
}

.place p {
  font-size: 0.82rem;
  text-align: center;
}

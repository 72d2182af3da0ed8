.board {
  position: relative;
  display: grid;
  grid-auto-columns: minmax(11rem, 1fr);
  grid-auto-flow: column;
  gap: 0.5rem;
  overflow-x: auto;
}

.column {
  display: flex;
  flex-direction: column;
  border-top: 3px solid var(--new);
  border-radius: var(--radius);
  background: var(--well);
}

.backlog { border-top-color: var(--old) }

header { padding: 0.55rem 0.65rem 0.15rem }

h3 {
  margin: 0;
  font-size: 1.07rem;
}

.load {
  margin: 0;
  color: var(--muted-foreground);
  font-size: 0.85rem;
}

.overfull {
  color: var(--destructive);
  font-weight: 600;
}

.cards {
  display: flex;
  flex: 1;
  flex-direction: column;
  gap: 0.35rem;
  min-height: 9rem;
  max-height: 60vh;
  padding: 0.35rem;
  overflow-y: auto;
}

.cards :global(.sortable-row) {
  flex: none;
  align-items: start;
  gap: 0;
  margin: 0;
  padding: 0.45rem 0.4rem 0.45rem 0;
  border: 1px solid var(--border);
  border-radius: 6px;
  background: var(--card);
  box-shadow: 0 1px 2px rgb(0 0 0 / 0.06);
}

.board {
  position: relative;
  display: grid;
  grid-auto-columns: minmax(10.2rem, 1fr);
  grid-auto-flow: column;
  gap: 0.45rem;
  overflow-x: auto;
}

.column {
  position: relative;
  display: flex;
  flex-direction: column;
  border-top: 3px solid var(--new);
  border-radius: var(--radius);
  background: var(--well);
}

.backlog { border-top-color: var(--old) }

/* The header and footer keep their heights, so that nothing shifts under a card that's carried. */
header {
  display: grid;
  grid-template: 1.5rem 1.5rem / minmax(0, 1fr) auto;
  align-items: center;
  padding: 0.4rem 0.6rem 0;
  white-space: nowrap;
}

footer {
  height: 1.6rem;
  padding-inline: 0.6rem;
}

h3 {
  margin: 0;
  font-size: 1.07rem;
}

p {
  margin: 0;
  color: var(--muted-foreground);
  font-size: 0.86rem;
}

.caption,
.drop-price { grid-column: 1 / -1 }

.caption {
  overflow: hidden;
  text-overflow: ellipsis;
  white-space: nowrap;
}

.caption b { color: var(--foreground) }

/* The header has no room to spare, so this sits on the column's top edge. */
.begun {
  position: absolute;
  inset: -0.65rem auto auto 0.6rem;
  padding-inline: 0.45rem;
  border-radius: 1rem;
  background: var(--muted-foreground);
  color: var(--card);
  font-size: 0.75rem;
  font-weight: 600;
  line-height: 1.05rem;
}

.column:has(.begun) { border-top-color: var(--muted-foreground) }

.board:has(.begun) { padding-top: 0.5rem }

.overfull {
  color: var(--destructive);
  font-weight: 600;
}

.cards {
  display: flex;
  flex: 1;
  flex-direction: column;
  gap: 0.35rem;
  min-height: 9rem;
  max-height: 60vh;
  padding: 0.6rem 0.35rem 0.35rem;
  overflow-y: auto;
}

.cards :global(.sortable-row) {
  position: relative;
  flex: none;
  align-items: start;
  gap: 0;
  margin: 0;
  padding: 0.45rem 0.25rem 0.45rem 0;
  border: 1px solid var(--border);
  border-radius: 6px;
  background: light-dark(var(--card), #232c31);
  box-shadow: 0 1px 2px rgb(0 0 0 / 0.06);
}

.cards :global(.sortable-row:has(.straggler)) {
  border-color: color-mix(in srgb, var(--destructive) 55%, var(--card));
}

.cards :global(.sortable-row:has(.related)) {
  border-color: var(--new);
  box-shadow: 0 0 0 1px var(--new);
}

.drop-price {
  border-radius: 1rem;
  background: var(--card);
  font-size: 0.95rem;
  font-weight: 700;
  text-align: center;
}

.cheaper {
  background: var(--success);
  color: var(--card);
}

.dearer {
  background: var(--destructive-soft);
  color: var(--destructive);
}

.ending {
  overflow: hidden;
  color: var(--success);
  font-weight: 600;
  text-overflow: ellipsis;
  white-space: nowrap;
}

@media print {
  .board {
    grid-auto-flow: row;
    grid-template-columns: repeat(4, minmax(0, 1fr));
    overflow: visible;
  }

  .cards { min-height: 0; max-height: none }
  .column { break-inside: avoid }
}

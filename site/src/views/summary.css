.summary {
  display: grid;
  grid-template-columns: minmax(0, 2.35fr) repeat(6, minmax(max-content, 1fr));
  gap: 0.9rem 1rem;
  margin: 0;
  padding: 0.85rem 1.1rem;
  border: 1px solid var(--border);
  border-radius: var(--radius);
  background: var(--card);
}

dt {
  color: var(--muted-foreground);
  font-size: 0.9rem;
  font-weight: 500;
}

dd {
  margin: 0;
  font-size: 1.45rem;
  font-weight: 650;
  line-height: 2.2rem;
  letter-spacing: -0.01em;
  overflow-wrap: anywhere;
}

dd + dd {
  color: var(--muted-foreground);
  font-size: 0.85rem;
  font-weight: 400;
  line-height: 1.3;
  letter-spacing: 0;
}

.total dt + dd { font-size: 2.1rem }

/* These change while a card is carried. They keep room to wrap, or they'd push the board down. */
.total dd + dd,
#servers-off dd + dd { min-height: 2lh }

.date { white-space: nowrap }

.part dt::before {
  content: "";
  display: inline-block;
  width: 0.7em;
  height: 0.7em;
  margin-inline-end: 0.4em;
  border-radius: 2px;
  background: var(--swatch);
}

#old-hosting { --swatch: var(--old) }
#new-hosting { --swatch: var(--new) }
#traffic { --swatch: var(--traffic) }
#moves { --swatch: var(--moves) }

/* The figures before this line add up to the total, and those after it don't. */
.apart {
  margin-inline-start: -1rem;
  padding-inline-start: 1rem;
  border-inline-start: 1px solid var(--border);
}

@media (width < 87.5rem) {
  .summary { grid-template-columns: repeat(6, minmax(0, 1fr)) }
  .total { grid-column: 1 / -1 }
}

/* Here the total has a whole row, and the other figures have the least room. */
@media (52rem <= width < 87.5rem) {
  .total dd + dd { min-height: 0 }
  dd { font-size: min(1.45rem, 1.8vw) }
}

@media (width < 52rem) {
  .summary { grid-template-columns: repeat(auto-fill, minmax(8.9rem, 1fr)); column-gap: 0.6rem }
  .apart { margin: 0; padding: 0; border: 0 }
  dd { font-size: 1.1rem; line-height: 1.6rem }
  .total dt + dd { line-height: 2.4rem }
  .part dd + dd, .apart dd + dd { display: none }
}

.summary {
  /* The room that the total has, and each other figure. */
  --total-width: 17cqi;
  --figure-width: 11cqi;

  container-type: inline-size;
  display: grid;
  grid-template-columns: minmax(0, 2.35fr) repeat(6, minmax(max-content, 1fr));
  gap: 0 1rem;
  margin: 0;
  padding: 0.4rem 1.1rem;
  border: 1px solid var(--border);
  border-radius: var(--radius);
  background: var(--card);
}

/* Neighbors share their rows, so a label that wraps doesn't leave its figure lower than theirs. */
.summary > div {
  display: grid;
  grid-row: span 3;
  grid-template: subgrid / minmax(0, 1fr);
  margin-block: 0.45rem;
}

dt {
  align-self: end;
  color: var(--muted-foreground);
  font-size: 0.9rem;
  font-weight: 500;
}

/* A long figure gets smaller before it would wrap. A character is about 0.6 em wide. */
dd {
  margin: 0;
  font-size: min(var(--largest, 1.45rem), var(--figure-width) / var(--figure-length) / 0.6);
  font-weight: 650;
  line-height: 2.2rem;
  letter-spacing: -0.01em;
  overflow-wrap: anywhere;
}

dd + dd {
  color: var(--muted-foreground);
  font-size: 0.85rem;
  font-weight: 400;
  line-height: 1.3;
  letter-spacing: 0;
}

.total { --largest: 2.1rem; --figure-width: var(--total-width) }

/* These change while a card is carried. They keep room to wrap, or they'd push the board down. */
.total dd + dd,
#servers-off dd + dd { min-height: 2lh }

.date { white-space: nowrap }

.part dt::before {
  content: "";
  display: inline-block;
  width: 0.7em;
  height: 0.7em;
  margin-inline-end: 0.4em;
  border-radius: 2px;
  background: var(--swatch);
}

#old-hosting { --swatch: var(--old) }
#new-hosting { --swatch: var(--new) }
#traffic { --swatch: var(--traffic) }
#moves { --swatch: var(--moves) }

/* The figures before this line add up to the total, and those after it don't. */
.apart {
  margin-inline-start: -1rem;
  padding-inline-start: 1rem;
  border-inline-start: 1px solid var(--border);
}

@media (width < 75rem) {
  .summary {
    --columns: 6;
    --total-width: 100cqi;
    --figure-width: calc(100cqi / var(--columns) - 1rem);

    grid-template-columns: repeat(var(--columns), minmax(0, 1fr));
  }

  .total { grid-column: 1 / -1 }
}

/* Here the total has a whole row, which its small print fits on. */
@media (52rem <= width < 75rem) {
  .total dd + dd { min-height: 0 }
}

@media (width < 52rem) {
  .summary { --columns: 3; --largest: 1.1rem; column-gap: 0.6rem }
  .apart { margin-inline: 0; padding: 0; border: 0 }
  dd { line-height: 1.6rem }
  .total dt + dd { line-height: 2.4rem }
  .part dd + dd, .apart dd + dd { display: none }
}

@media (width < 34rem) {
  .summary { --columns: 2 }
}

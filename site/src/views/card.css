.face {
  display: grid;
  flex: 1;
  grid-template-columns: minmax(0, 1fr);
  gap: 0.2rem;
  min-width: 0;
}

.name {
  justify-self: start;
  width: auto;
  min-width: 1.5rem; /* A name from a file may be invisible. */
  min-height: 0;
  padding: 0;
  text-align: start;
  white-space: normal;
  font-weight: 600;
  line-height: 1.25;
  overflow-wrap: anywhere;
}

.name:hover { text-decoration: underline }

.tags {
  display: flex;
  flex-wrap: wrap;
  align-items: center;
  gap: 0.2rem 0.3rem;
}

.price,
.flag {
  color: var(--muted-foreground);
  font-size: 0.82rem;
}

.flag {
  display: flex;
  gap: 0.3rem;
  margin: 0 0 0 calc(-1em - 0.3rem); /* The icon hangs under the card's handle. */
  line-height: 1.25;
}

.flag :global(svg) {
  flex: none;
  margin-top: 0.1em;
}

.pinned {
  color: var(--foreground);
  font-weight: 600;
  overflow-wrap: anywhere;
}

.early,
.keeps-on {
  color: var(--destructive);
  font-weight: 600;
  overflow-wrap: anywhere;
}

/* It sits on the card's edge, so that showing it doesn't change the card's height. */
.traffic-badge {
  position: absolute;
  top: -0.6rem;
  right: 0.3rem;
  padding-inline: 0.35rem;
  border-radius: 1rem;
  background: var(--traffic);
  color: var(--card);
  font-size: 0.75rem;
  font-weight: 600;
  line-height: 1rem;
}

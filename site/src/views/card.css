.face {
  display: grid;
  flex: 1;
  gap: 0.2rem;
  min-width: 0;
}

.name {
  justify-self: start;
  width: auto;
  min-height: 0;
  padding: 0;
  text-align: start;
  white-space: normal;
  font-weight: 600;
  line-height: 1.25;
  overflow-wrap: anywhere;
}

.name:hover { text-decoration: underline }

.tags {
  display: flex;
  flex-wrap: wrap;
  align-items: center;
  gap: 0.2rem 0.3rem;
}

.price,
.flag {
  color: var(--muted-foreground);
  font-size: 0.82rem;
}

.flag {
  display: flex;
  gap: 0.3rem;
  margin: 0;
  line-height: 1.25;
}

.flag :global(svg) {
  flex: none;
  margin-top: 0.1em;
}

.early,
.keeps-on {
  color: var(--destructive);
  font-weight: 600;
  overflow-wrap: anywhere;
}

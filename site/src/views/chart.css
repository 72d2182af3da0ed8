.chart {
  display: grid;
  grid-template-columns: var(--axis-before) minmax(0, 1fr) var(--axis-after);
  padding-top: 0.5rem;
}

.chart > :global(*) { grid-column: 2 }

.plot {
  position: relative;
  display: flex;
  height: 15rem;
}

.grid-line {
  position: absolute;
  inset-inline: 0;
  border-top: 1px solid var(--border);
}

.grid-line span {
  position: absolute;
  right: calc(100% + 0.6rem);
  color: var(--muted-foreground);
  font-size: 0.82rem;
  translate: 0 -50%;
}

.month {
  position: relative;
  display: flex;
  flex: 1;
  flex-direction: column-reverse;
  min-width: 0;
}

.month:hover { background: color-mix(in srgb, var(--foreground) 8%, transparent) }

.month i {
  flex: none;
  margin-inline: 7%;
}

@media (prefers-reduced-motion: no-preference) {
  .month i { transition: height 0.2s }
}

.old { background: var(--old) }
.new { background: var(--new) }
.traffic { background: var(--traffic) }
.moves { background: var(--moves) }

.month .staying {
  position: absolute;
  inset-inline: 0;
  margin-inline: 18%;
  border-top: 2px solid var(--foreground);
}

.legend .staying-key {
  height: 2px;
  background: var(--foreground);
}

.chart .notes {
  display: block;
  grid-area: 1 / 3;
  margin: 0;
  text-align: right;
}

dt {
  color: var(--muted-foreground);
  font-size: 0.82rem;
}

dd {
  margin: 0 0 0.6rem;
  font-weight: 600;
}

@media (width < 40rem) {
  .chart { grid-template-columns: 3.2rem minmax(0, 1fr) }
  .chart .notes { display: none }
}

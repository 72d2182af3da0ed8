.lane {
  display: grid;
  grid-template-columns: var(--axis-before) minmax(0, 1fr) var(--axis-after);
  align-items: center;
}

.axis > :global(*) { grid-column: 2 }

.label {
  display: flex;
  align-items: center;
  justify-content: space-between;
  gap: 0.4rem;
  min-width: 0;
  padding-right: 0.6rem;
}

.label button {
  display: flex;
  flex: 0 1 auto;
  width: auto;
  min-width: 0;
  padding: 0;
}

.label small {
  flex: none;
  color: var(--muted-foreground);
}

.track {
  position: relative;
  align-content: center;
  min-height: 2.1rem;
}

/* Such a server has no bar, so this takes its place. */
.taken-as-ended {
  position: relative;
  width: fit-content;
  margin: 0;
  background: var(--card);
  font-size: 0.85rem;
}

.stretch {
  position: absolute;
  inset-block: 0.35rem;
  display: flex;
  align-items: end;
}

.stretch .in-use { width: 100% }

.in-use { background: var(--old) }

.vacated {
  background: repeating-linear-gradient(
    135deg,
    color-mix(in srgb, var(--old) 50%, var(--card)) 0 2px,
    color-mix(in srgb, var(--old) 16%, var(--card)) 2px 6px
  );
}

.renewal,
.legend .renewal-key {
  width: 7px;
  height: 7px;
  border-radius: 1px;
  background: var(--foreground);
  rotate: 45deg;
}

.renewal {
  position: absolute;
  top: 0.35rem;
  translate: -50% -50%;
  outline: 1px solid var(--card);
}

.renewal:focus-visible {
  outline: 2px solid var(--new);
  outline-offset: 2px;
}

.fate {
  margin: 0;
  font-size: 0.9rem;
  font-weight: 600;
  text-align: right;
  white-space: nowrap;
}

.off { color: var(--success) }
.on { color: var(--destructive) }

@media (width < 40rem) {
  .lane { grid-template-columns: minmax(0, 1fr) auto }
  .server { margin-top: 0.4rem }
  .label { justify-content: start }
  .renewal:focus-visible {
  outline: 2px solid var(--new);
  outline-offset: 2px;
}

.fate { grid-area: 1 / 2 }
  .track, .axis > :global(*) { grid-column: 1 / -1 }
}

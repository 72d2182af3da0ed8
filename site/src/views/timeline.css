.lane {
  display: grid;
  grid-template-columns: var(--axis-before) minmax(0, 1fr) var(--axis-after);
  align-items: center;
}

.axis > :global(*) { grid-column: 2 }

.label {
  display: flex;
  align-items: center;
  justify-content: space-between;
  gap: 0.4rem;
  min-width: 0;
  padding-right: 0.6rem;
}

.label button {
  display: flex;
  flex: 0 1 auto;
  width: auto;
  min-width: 0;
  padding: 0;
}

.label small {
  flex: none;
  color: var(--muted-foreground);
}

.track {
  position: relative;
  align-content: center;
  min-height: 2.1rem;
}

/* Such a server has no bar, so this takes its place. */
.taken-as-ended {
  position: relative;
  width: fit-content;
  margin: 0;
  background: var(--card);
  font-size: 0.85rem;
}

.stretch {
  position: absolute;
  inset-block: 0.35rem;
  display: flex;
  flex-direction: column;
  justify-content: end;
}

.in-use { background: var(--old) }

.fallback { background: light-dark(#7d4a0b, #f5dcb0) }

.vacated {
  background: repeating-linear-gradient(
    135deg,
    color-mix(in srgb, var(--old) 50%, var(--card)) 0 2px,
    color-mix(in srgb, var(--old) 16%, var(--card)) 2px 6px
  );
}

.renewal,
.legend .renewal-key {
  width: 7px;
  height: 7px;
  border-radius: 1px;
  background: var(--foreground);
  rotate: 45deg;
}

.renewal {
  position: absolute;
  top: 0.35rem;
  translate: -50% -50%;
  outline: 1px solid var(--card);
}

/* This is on the bar's lower edge, so that it never covers a renewal in the same month. */
.notice-day,
.legend .notice-key {
  width: 9px;
  height: 9px;
  border-radius: 50%;
  background: var(--success);
}

.notice-day {
  position: absolute;
  bottom: 0.35rem;
  translate: -50% 50%;
  outline: 1px solid var(--card);
}

:is(.renewal, .notice-day):focus-visible {
  outline: 2px solid var(--new);
  outline-offset: 2px;
}

.outcome {
  line-height: 1.15;
  text-align: right;
  white-space: nowrap;
}

.outcome small {
  display: block;
  color: var(--muted-foreground);
  font-size: 0.78rem;
}

.fate {
  margin: 0;
  font-size: 0.9rem;
  font-weight: 600;
}

.off { color: var(--success) }
.on { color: var(--destructive) }

@media (width < 40rem) {
  .lane { grid-template-columns: minmax(0, 1fr) auto }
  .server { margin-top: 0.4rem }
  .label { justify-content: start }
  .outcome { grid-area: 1 / 2 }
  .track, .axis > :global(*) { grid-column: 1 / -1 }
}

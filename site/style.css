@import "stet/look";

@palette { color: #0f6f7c; gray: cool }

:root {
  --radius: 8px;
  --font-size: 14px;
  --page-margin: max(clamp(0.75rem, 2vw, 1.5rem), 50vw - 55rem);
  --background: var(--card);
  --desk: light-dark(#f1f4f6, #0f1417);
  --well: light-dark(#e3e9ed, #171e22);

  /* Each kind of cost has one color, wherever it appears. */
  --old: light-dark(#d98a1f, #d9953b);
  --new: light-dark(#14899a, #3bb3c3);
  --traffic: light-dark(#b5368c, #e670bd);
  --moves: light-dark(#4a4fb5, #9a9ff0);
}

html,
body {
  background: var(--desk);
  font-variant-numeric: tabular-nums;
}

.page {
  display: grid;
  grid-template-columns: minmax(0, 1fr);
  gap: 0.7rem;
  padding: 0.9rem var(--page-margin) 3rem;
}

.panel {
  /* The room on each side of a time axis, so that the timeline and the chart line up. */
  --axis-before: 11rem;
  --axis-after: 8.75rem;

  display: grid;
  grid-template-columns: minmax(0, 1fr);
  align-content: start;
  gap: 0.7rem;
  padding: 0.9rem 1.1rem 1rem;
  border: 1px solid var(--border);
  border-radius: var(--radius);
  background: var(--card);
}

.panel > header {
  display: flex;
  flex-wrap: wrap;
  align-items: center;
  justify-content: space-between;
  gap: 0.3rem 1rem;
}

.panel h2 {
  margin: 0;
  font-size: 1.15rem;
}

.panel > p { margin: 0 }

.unread {
  display: flex;
  flex-wrap: wrap;
  align-items: center;
  justify-content: space-between;
  gap: 0.4rem 1rem;
}

.unread p { margin: 0 }

.legend {
  display: flex;
  flex-wrap: wrap;
  gap: 0.1rem 0.9rem;
  margin: 0;
  padding: 0;
  color: var(--muted-foreground);
  font-size: 0.85rem;
  list-style: none;
}

.legend li {
  display: flex;
  align-items: center;
  gap: 0.35rem;
  margin: 0;
}

.legend i {
  width: 0.75rem;
  height: 0.75rem;
  border-radius: 2px;
}

/* A list of stragglers or suggestions, each with its amount at the end of its first line. */
.findings {
  margin: 0;
  padding: 0;
  list-style: none;
}

/* A long list of stragglers mustn't bury the suggestions under it. */
@media screen {
  #stragglers .findings {
    max-height: 21rem;
    overflow-y: auto;
  }
}

.findings > li {
  display: grid;
  grid-template-columns: minmax(0, 1fr) auto;
  align-items: baseline;
  gap: 0.15rem 0.8rem;
  margin: 0;
  padding-block: 0.6rem;
  border-top: 1px solid var(--border);
}

.findings > li:last-child { padding-bottom: 0 }

.findings p {
  margin: 0;
  overflow-wrap: anywhere;
}

.findings small { color: var(--muted-foreground) }

.findings small:last-child { grid-column: 1 / -1 }

.findings .amount { text-align: right }

.findings button {
  align-self: start;
  justify-self: end;
}

dialog.editor { width: min(34rem, 100vw - 1.5rem) }

.editor form { max-width: none }

.editor h2 { margin: 0 }

.editor .pair {
  display: grid;
  grid-template-columns: repeat(auto-fit, minmax(11rem, 1fr));
  align-items: start;
  gap: 0.9rem;
}

.editor .pair .alert {
  grid-column: 1 / -1;
  margin: 0;
}

.editor .pair .field-error { display: block }

.editor .picker {
  display: grid;
  gap: 0.35rem;
  min-width: 0;
  margin: 0;
  padding: 0;
  border: 0;
}

.editor .picker small:not(.field-error) { color: var(--muted-foreground) }

.editor .picker [role=option]:has(.nothing) { display: none }

.editor .pin {
  display: grid;
  justify-items: start;
  gap: 0.35rem;
}

.editor .pin small { color: var(--muted-foreground) }

.editor .delete { margin-inline-end: auto }

@media print {
  html, body { background: none }
  .page { print-color-adjust: exact }
  .panel:not(.budget) { break-inside: avoid }
  .panel button.small { display: none }
}

.tab-row {
  display: flex;
  flex-wrap: wrap;
  align-items: center;
  justify-content: space-between;
  gap: 0.6rem 1rem;
}

/* On a phone, a row that scrolled would give no sign of its last tab. */
.tab-row :global([role="tablist"]) {
  flex-wrap: wrap;
  max-width: 100%;
  row-gap: 0;
}

.tab-row :global(.add-buttons) { --gap: 0.4rem }

.tab-row :global(.add-buttons button) {
  border: 1px solid var(--border);
  background: var(--card);
}

.tab-panel {
  margin: 0;
  padding: 0;
}

.hint {
  margin: 0;
  color: var(--muted-foreground);
}

@media (width < 78rem) {
  .hint { flex-basis: 100%; order: 1 }
}

@media print {
  .tab-row { display: none }
}

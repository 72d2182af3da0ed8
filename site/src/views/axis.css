.year-line {
  position: absolute;
  inset-block: 0;
  border-left: 1px solid var(--border);
}

.years {
  position: relative;
  height: 1.3rem;
  color: var(--muted-foreground);
  font-size: 0.82rem;
}

.years span {
  position: absolute;
  inset-block: 0;
  padding-left: 0.25rem;
  border-left: 1px solid var(--border);
}

.budget :global(tbody tr:last-child) {
  --row-background: var(--secondary);
  font-weight: 700;
}

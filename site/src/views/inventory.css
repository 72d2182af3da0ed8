.taken-as-ended {
  max-width: 13rem;
  margin: 0;
  font-size: 0.85rem;
  white-space: normal;
}

.pinned {
  margin: 0;
  font-size: 0.85rem;
  font-weight: 600;
}

/* Long headings wrap, to leave room for all the columns. */
.panel :global(thead th),
.panel :global(thead th button) {
  line-height: 1.15;
  white-space: normal;
}

.panel :global(thead th button) { text-align: inherit }

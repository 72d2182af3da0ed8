@import "stet/look";

@palette { color: #0f6f7c; gray: cool }

:root {
  --radius: 8px;
  --font-size: 14px;
  --desk: light-dark(#f1f4f6, #0f1417);
  --well: light-dark(#e3e9ed, #171e22);

  /* Each kind of cost has one color, wherever it appears. */
  --old: light-dark(#d98a1f, #d9953b);
  --new: light-dark(#14899a, #3bb3c3);
  --traffic: light-dark(#b5368c, #e670bd);
}

html,
body {
  background: var(--desk);
  font-variant-numeric: tabular-nums;
}

.page {
  display: grid;
  grid-template-columns: minmax(0, 1fr);
  gap: 1rem;
  max-width: 110rem;
  margin-inline: auto;
  padding: 1rem clamp(0.75rem, 2vw, 1.5rem) 3rem;
}

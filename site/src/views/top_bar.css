.top-bar {
  display: flex;
  align-items: center;
  gap: 0 1rem;
  padding: 0.45rem var(--page-margin);
  background: #0d2f38;
  color: #f1f7f8;
}

h1 {
  display: flex;
  flex: none;
  align-items: center;
  gap: 0.5rem;
  margin: 0;
  font-size: 1.15rem;
}

h1 :global(svg) { color: #5fd0df }

.title {
  flex: 1;
  min-width: 0;
  margin: 0;
  overflow: hidden;
  color: #b9d2d7;
  text-overflow: ellipsis;
  white-space: nowrap;
}

.tools {
  display: flex;
  gap: 0.15rem;
  margin-inline-start: auto;
}

@media (width < 56rem) {
  .top-bar { flex-wrap: wrap; column-gap: 0.3rem }
  .title { flex-basis: 100%; order: 1 }
}

@media print {
  .top-bar, .title, h1 :global(svg) { background: none; color: black }
  .tools { display: none }
}

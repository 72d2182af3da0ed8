.first-steps { padding: 1.6rem }

ol,
dl {
  display: grid;
  grid-template-columns: repeat(auto-fit, minmax(min(20rem, 100%), 1fr));
  gap: 1.2rem 2rem;
  margin: 0.6rem 0 0;
  padding: 0;
}

ol { list-style: none }

li { margin: 0; counter-increment: step }

li::before {
  content: counter(step);
  display: inline-grid;
  place-items: center;
  width: 1.7rem;
  height: 1.7rem;
  margin-inline-end: 0.5rem;
  border-radius: 50%;
  background: var(--selected);
  color: var(--primary-text);
  font-weight: 700;
}

li p {
  margin: 0.5rem 0 0.8rem;
  color: var(--muted-foreground);
}

dl { grid-template-columns: repeat(auto-fit, minmax(min(26rem, 100%), 1fr)) }

dl > div { display: block }

dt {
  color: var(--foreground);
  font-weight: 600;
}

dd {
  margin: 0;
  color: var(--muted-foreground);
}

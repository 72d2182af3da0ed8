.overview,
.below,
.advice,
.pictures {
  display: grid;
  grid-template-columns: minmax(0, 1fr);
  align-content: start;
  gap: 0.9rem;
}

@media (width >= 68rem) {
  .below { grid-template-columns: minmax(23rem, 1fr) minmax(0, 2fr) }
}

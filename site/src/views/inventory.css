.taken-as-ended {
  max-width: 13rem;
  margin: 0;
  font-size: 0.85rem;
  white-space: normal;
}

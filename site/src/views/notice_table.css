.taken-as-given {
  margin: 0;
  font-size: 0.85rem;
  white-space: normal;
}

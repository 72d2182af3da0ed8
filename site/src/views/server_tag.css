.server-tag {
  display: inline-block;
  flex: 0 1 auto;
  min-width: 0;
  max-width: 100%;
  padding: 0 0.4rem;
  overflow: hidden;
  font-size: 0.8rem;
  text-overflow: ellipsis;
  vertical-align: middle;
  white-space: nowrap;
}

.sample {
  display: inline-flex;
  width: 32px;
  height: 14px;
  margin-inline-start: 8px;
  overflow: hidden;
  border-radius: 7px;
  outline: 1px solid var(--border);
  vertical-align: -2px;
}

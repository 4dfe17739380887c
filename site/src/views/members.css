.family { grid-column: 1 / -1; display: grid; gap: 14px; margin-top: 8px }
h2 { font-size: 1.5rem }

ul {
  display: grid;
  grid-template-columns: repeat(auto-fill, minmax(140px, 1fr));
  gap: 16px;
  margin: 0;
  padding: 0;
  list-style: none;
  outline: none;
}

li { display: grid; grid-template-columns: minmax(0, 1fr); grid-template-rows: 1fr auto; gap: 4px; margin: 0 }
strong { font: 700 1.05rem var(--font-heading); overflow-wrap: anywhere }

.member {
  display: grid;
  grid-template-columns: minmax(0, 1fr);
  gap: 2px;
  align-content: start;
  padding: 8px 8px 10px;
  border-radius: 10px;
  background: var(--sheet);
  box-shadow: 0 1px 4px #2a180d33;
  text-align: center;
  white-space: normal;
}

small { color: var(--muted-foreground) }
.damaged { align-content: center; min-height: 110px; border: 2px dashed var(--warning) }

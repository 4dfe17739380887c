.album { grid-column: 1 / -1; display: grid; gap: 14px; margin-top: 8px }
hgroup { margin-inline-end: auto }
.papers { overflow-wrap: anywhere }
h2 { font-size: 1.5rem }

ol {
  display: grid;
  grid-template-columns: repeat(auto-fit, minmax(140px, 1fr));
  gap: 16px;
  margin: 0;
  padding: 0;
  list-style: none;
}

ol.closed { grid-template-columns: repeat(auto-fill, minmax(130px, 1fr)) }
li { display: grid; margin: 0 }
strong { font: 700 1.05rem var(--font-heading) }

.snapshot {
  display: grid;
  grid-template-columns: minmax(0, 1fr);
  gap: 2px;
  align-content: start;
  padding: 8px 8px 10px;
  border-radius: 3px;
  background: #fffdf8;
  box-shadow: 0 2px 8px #2a180d40;
  color: #33261e;
  text-align: center;
  white-space: normal;
  rotate: -1.2deg;
  transition: rotate 0.2s, scale 0.2s;
}

li:nth-child(even) .snapshot { rotate: 1deg }
li .snapshot:hover { rotate: 0deg; scale: 1.03 }
canvas { margin-bottom: 6px }
.caption { color: #6b5a4c; line-height: 1.25 }

.waiting {
  display: grid;
  place-content: center;
  min-height: 110px;
  border: 2px dashed var(--border);
  border-radius: 6px;
  color: var(--muted-foreground);
  text-align: center;
}

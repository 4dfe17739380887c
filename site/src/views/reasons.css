header { display: flex; flex-wrap: wrap; gap: 4px 16px; align-items: baseline; justify-content: space-between }
hgroup { flex: 1 1 24rem }

.comfort { --ink: #d98a3d }
.company { --ink: #5b8fb9 }

.key { display: flex; gap: 12px; font-size: 0.8rem; color: var(--muted-foreground) }

.key span::before {
  content: "";
  display: inline-block;
  width: 9px;
  height: 9px;
  margin-inline-end: 5px;
  border-radius: 50%;
  background: var(--ink);
}

ul {
  display: grid;
  grid-template-columns: repeat(auto-fill, minmax(8.8rem, 1fr));
  gap: 6px;
  margin: 0;
  padding: 0;
  list-style: none;
}

.rating { display: grid; gap: 3px; margin: 0; padding: 6px 8px; border: 1px solid transparent; border-radius: 8px }
.rating.chosen { border-color: var(--primary); background: var(--paper) }
.bed { overflow-wrap: anywhere }
.chosen .bed { color: var(--primary-text) }
.score { color: var(--muted-foreground); font-variant-numeric: tabular-nums }

.bar { display: flex; height: 7px; overflow: hidden; border-radius: 4px; background: var(--border) }
.bar span { background: var(--ink); transition: width 0.3s }

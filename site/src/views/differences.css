.verdict { margin: 10px 0; font-size: 1.05rem }
.key { font-size: 0.85rem }
.steps { display: grid; grid-auto-columns: 1fr; grid-auto-flow: column; gap: 2px; text-align: center }
.tint { display: flex; height: 16px; overflow: hidden; border-radius: 4px; outline: 1px solid var(--border) }
.ways { display: flex; gap: 8px; justify-content: space-between; color: var(--muted-foreground) }

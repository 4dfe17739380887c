.scale, small { font-size: 0.8rem; color: var(--muted-foreground) }
.scale { display: flex; gap: 8px; align-items: center; justify-content: center; margin-top: 8px }
small { display: block; text-align: center }
.colors { display: flex; flex: 1; height: 10px; overflow: hidden; border-radius: 5px; outline: 1px solid var(--border) }

/* The steps overlap a little, so that no seam shows between them. */
.colors :global(.swatch) { margin-inline-end: -1px }

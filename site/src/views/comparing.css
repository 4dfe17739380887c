.comparison { width: min(64rem, 100vw - 24px); max-width: none }
h3 { margin: 0; font: 700 1.05rem var(--font-heading); overflow-wrap: anywhere }

/* The three share their rows, so that the pictures are level whatever is above them. */
.pictures { display: grid; grid-template-columns: repeat(3, minmax(0, 1fr)); gap: 8px 16px; margin-bottom: 16px }
section { display: grid; grid-template: subgrid / minmax(0, 1fr); grid-row: span 4 }
.third h3 { grid-row: 1 / 3; align-self: end }

.choices { display: flex; flex-wrap: wrap; gap: 4px 6px }
.choices strong { flex-basis: 100% }
select { flex: 1 1 8rem; width: 0 }

@media (max-width: 760px) {
  .comparison { width: calc(100vw - 12px); padding: 16px 12px }
  .pictures { grid-template-columns: repeat(2, minmax(0, 1fr)); gap: 8px }
  .third { display: flex; flex-direction: column; grid-column: 1 / -1; grid-row: auto; gap: 8px; margin-top: 12px }
  .third h3 { align-self: start }
}

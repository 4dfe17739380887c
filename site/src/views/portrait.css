.portrait { width: min(64rem, 100vw - 24px); max-width: none }
.picture { margin-block: 12px; border-radius: 8px }
h3 { margin: 0 0 6px; font: 700 1.05rem var(--font-heading); overflow-wrap: anywhere }
.remark { margin: 0 0 4px; overflow-wrap: anywhere }
.notes { display: grid; grid-template-columns: repeat(auto-fit, minmax(16rem, 1fr)); gap: 12px 32px; margin-bottom: 12px }

ul { margin: 0; padding: 0; list-style: none }
.habit { display: grid; grid-template-columns: 9rem 1fr 4rem; gap: 8px; align-items: center; margin: 2px 0 }
.habit .number { text-align: end }
.bar { display: block; height: 8px; border-radius: 4px; background: #d98a3d }

/* Beside another portrait on a phone, a bar goes under its words. */
.habits { container-type: inline-size }

@container (max-width: 17rem) {
  .habit { grid-template-columns: 1fr auto; gap: 0 4px; margin-bottom: 6px; font-size: 0.85rem }
  .habit > :nth-child(2) { grid-area: 2 / 1 / 3 / 3 }
}

@media (max-width: 560px) {
  .portrait { padding: 16px 12px }
  header { --gap: 6px }
  h2 { flex-basis: 100% }
}

.portrait { width: min(64rem, 100vw - 24px); max-width: none }
.picture { margin-block: 12px; border-radius: 8px }
h3 { margin: 0 0 6px; font: 700 1.05rem var(--font-heading); overflow-wrap: anywhere }
.remark { margin: 0 0 4px }
.notes { display: grid; grid-template-columns: repeat(auto-fit, minmax(16rem, 1fr)); gap: 12px 32px; margin-bottom: 12px }

ul { margin: 0; padding: 0; list-style: none }
.habit { display: grid; grid-template-columns: 9rem 1fr 4rem; gap: 8px; align-items: center; margin: 2px 0 }
.habit .number { text-align: end }
.bar { display: block; height: 8px; border-radius: 4px; background: #d98a3d }

@media (max-width: 560px) {
  h2 { flex-basis: 100% }
}

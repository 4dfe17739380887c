.visit { width: min(70rem, 100vw - 24px); max-width: none }
header { flex-wrap: nowrap; align-items: start; justify-content: space-between }
.pages { display: grid; grid-template-columns: minmax(0, 1fr) 24rem; gap: 20px 28px; align-items: start; margin-top: 16px }
h3 { margin: 0 0 8px; font: 700 1.05rem var(--font-heading) }

@media (max-width: 800px) {
  .visit { padding: 16px 12px }
  .pages { grid-template-columns: minmax(0, 1fr) }
}

.almanac { display: flex; flex-wrap: wrap; gap: 8px; align-items: center }
.today { display: grid; min-width: 9.5rem }
.date { font: 700 1.3rem/1.2 var(--font-heading) }
.weather { display: flex; gap: 5px; align-items: center; font-variant-numeric: tabular-nums }
.spring { max-width: 9rem; margin: 0; line-height: 1.25 }
.play { min-width: 9.5rem }

@media (max-width: 480px) {
  .almanac { width: 100% }
  .today { display: flex; flex-basis: 100%; justify-content: space-between }
  button { flex: 1 }
}

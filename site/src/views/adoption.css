.name { display: flex; gap: 8px; align-items: center; white-space: nowrap }
.name input { width: 9rem }

.question { width: min(30rem, 100vw - 24px); overflow-wrap: anywhere }

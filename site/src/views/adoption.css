.name { display: flex; gap: 8px; align-items: center; white-space: nowrap }
input { width: 9rem }

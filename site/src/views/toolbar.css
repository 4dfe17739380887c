.panel { gap: 6px; padding-block: 10px }
.row { --gap: 6px }
.picked { --gap: 6px 12px; align-items: center; min-height: 36px; outline: none }
#picked { overflow-wrap: anywhere }
.name { display: flex; gap: 8px; align-items: center; margin-block: 0; white-space: nowrap }
.name input { width: 9rem; margin: 0 }

@media (max-width: 560px) {
  .row .end { margin-inline-start: 0 }
}

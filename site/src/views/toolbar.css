.panel { gap: 6px; padding-block: 10px }
.row { --gap: 6px }
.picked { --gap: 6px 12px; min-height: 36px; outline: none }
#picked { overflow-wrap: anywhere }
.name { display: flex; gap: 8px; align-items: center; white-space: nowrap }
.name input { width: 9rem }

@media (max-width: 560px) {
  .row:first-child .end { margin-inline-start: 0 }
}

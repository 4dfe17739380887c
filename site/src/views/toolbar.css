.panel { gap: 6px; padding-block: 10px }
.row { --gap: 6px }
.picked { --gap: 6px 12px; min-height: 36px; outline: none }

@media (max-width: 560px) {
  .row:first-child .end { margin-inline-start: 0 }
}

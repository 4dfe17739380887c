canvas { cursor: crosshair; touch-action: pan-y }
.row { justify-content: space-between }
select { width: auto }

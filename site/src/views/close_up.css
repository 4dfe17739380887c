canvas {
  border-radius: 10px;
  background: radial-gradient(circle at 50% 42%, #7c9f9a, var(--backcloth) 78%);
  cursor: crosshair;
  touch-action: pan-y;
}

.row { justify-content: space-between }
select { width: auto }

.room {
  position: relative;
  overflow: hidden;
  border-radius: 14px;
  background: var(--backcloth);
  box-shadow: 0 2px 10px #2a180d30;
}

canvas { aspect-ratio: 16 / 9 }

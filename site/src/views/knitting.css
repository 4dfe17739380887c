.knitting { width: min(46rem, 100vw - 24px); max-width: none }
.bench { display: grid; grid-template-columns: 1fr 1.055fr; gap: 14px; margin-block: 14px }
.segmented { flex-wrap: wrap }
footer { margin-top: 16px }

.chart {
  display: grid;
  grid-template: repeat(9, 1fr) / repeat(11, 1fr);
  aspect-ratio: 11 / 9;
  overflow: hidden;
  border-radius: 10px;
  background: #8f2930;
  touch-action: none;
}

.stitch {
  min-width: 0;
  min-height: 0;
  padding: 0;
  border-radius: 0;
  outline-offset: -3px;
  background:
    radial-gradient(ellipse 50% 62% at 50% 45%, #cf4549 78%, transparent 82%) 0 0 / 50% 100%;
}

.stitch[aria-pressed="true"] { background: #f7ecd9; box-shadow: inset 0 0 0 1px #e3d2b6 }
.stitch:focus-visible { outline: 3px solid #2a1c19 }

@media (max-width: 560px) {
  .bench { grid-template-columns: 1fr }
}

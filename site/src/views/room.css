.room {
  position: relative;
  isolation: isolate;
  container-type: inline-size;
  overflow: hidden;
  border-radius: 14px;
  background: var(--backcloth);
  box-shadow: 0 2px 10px #2a180d30;
}

canvas { aspect-ratio: 16 / 9 }

/* A button lies over each piece in the picture, so that it can be dragged or reached by the keys. */
.handle {
  position: absolute;
  min-height: 0;
  padding: 0;
  border: 2px dashed transparent;
  border-radius: 14px;
  background: none;
  cursor: grab;
  touch-action: none;
}

.handle:hover { border-color: #fff6e060 }
.handle[aria-pressed="true"] { border-color: #fff6e0c0 }
.handle:focus-visible { outline: 2px solid #fff6e0 }
.handle:active { cursor: grabbing }

/* Two tags' feet may be just 3.9cqw apart, as `tag_lift` in paint/stage.stet explains. So in a narrow
   room the type shrinks to 3.35cqw, which makes a line of 3.85cqw. */
.tag {
  position: absolute;
  z-index: 1000;
  translate: -50%;
  display: flex;
  gap: 0.25em;
  width: max-content;
  padding: 1px 4px;
  border-radius: 5px;
  background: #fff6e0;
  box-shadow: 0 1px 2px #2a180d70;
  color: #3a2414;
  font-size: min(clamp(11px, 1vw, 13px), 3.35cqw);
  line-height: 1.15;
  white-space: nowrap;
  pointer-events: none;
}

.words { min-width: 0; overflow-x: clip; text-overflow: ellipsis }

/* So that "Old sweater 2" is whole on most phones. */
@media (max-width: 560px) {
  .tag { padding: 0 2px; letter-spacing: -0.03em }
}

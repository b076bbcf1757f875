.timeline {
  --ruler-height: 38px;
  --lane-height: clamp(40px, 25vh / var(--lanes), 72px);
  --lane-gap: 6px;
  display: grid;
  grid-template-columns: auto minmax(0, 1fr);
  gap: 10px;
  user-select: none;
  -webkit-user-select: none;
}

.letters {
  display: grid;
  grid-auto-rows: var(--lane-height);
  gap: var(--lane-gap);
  align-items: center;
  padding-top: calc(var(--ruler-height) + var(--lane-gap));
}

.letters b {
  display: grid;
  place-items: center;
  width: 24px;
  height: 24px;
  border-radius: 50%;
  background: var(--clear);
  color: #fff;
  font-size: 14px;
  transition: background 0.3s;
}

.letters .tangled { background: var(--tangle); }

/* The padding leaves room for the playhead's edges. */
.frame {
  margin: -5px;
  padding: 5px;
  overflow: auto hidden;
  overscroll-behavior-x: contain;
  scrollbar-width: none;
}

.zoom-whole .frame { overflow: visible; }

.track {
  position: relative;
  display: grid;
  gap: var(--lane-gap);
  cursor: ew-resize;
  touch-action: pan-y;
}

.track.dragging { cursor: grabbing; }

.playhead {
  position: absolute;
  inset-block: 0;
  display: flex;
  align-items: flex-start;
  justify-content: center;
  font-size: 12px;
  line-height: 20px;
  font-variant-numeric: tabular-nums;
  pointer-events: none;
}

.playhead::before {
  content: "";
  position: absolute;
  inset: 18px -1px -4px;
  border: 2px solid var(--foreground);
  border-radius: 5px;
}

.playhead b {
  position: relative;
  flex: none;
  min-width: 28px;
  border-radius: 7px;
  background: var(--foreground);
  color: var(--panel);
  text-align: center;
}

input:focus-visible ~ .frame .playhead b {
  outline: 3px solid var(--ring);
  outline-offset: 2px;
}

@media (max-width: 680px) {
  .timeline {
    --lane-height: clamp(42px, 130px / var(--lanes), 60px);
    --lane-gap: 4px;
    gap: 5px;
  }

  .letters b {
    width: 18px;
    height: 18px;
    font-size: 11px;
  }
}

/* The lanes share what's left of a low window. */
@media (max-height: 520px) and (min-width: 600px) {
  .timeline {
    --lane-height: clamp(32px, (100dvh - 200px) / var(--lanes) - var(--lane-gap), 72px);
    --lane-gap: 4px;
    gap: 5px;
  }
}

@media (forced-colors: active) {
  .letters .tangled,
  .playhead b {
    forced-color-adjust: none;
    background: CanvasText;
    color: Canvas;
  }
}

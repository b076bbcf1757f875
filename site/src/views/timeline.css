.timeline {
  --ruler-height: 30px;
  --lane-height: clamp(40px, 25vh / var(--lanes), 72px);
  --lane-gap: 6px;
  display: grid;
  grid-template-columns: auto minmax(0, 1fr);
  gap: 10px;
  user-select: none;
  -webkit-user-select: none;
}

.letters {
  display: grid;
  grid-auto-rows: var(--lane-height);
  gap: var(--lane-gap);
  align-items: center;
  padding-top: calc(var(--ruler-height) + var(--lane-gap));
}

.letters b {
  display: grid;
  place-items: center;
  width: 24px;
  height: 24px;
  border-radius: 50%;
  background: var(--clear);
  color: #fff;
  font-size: 14px;
  transition: background 0.3s;
}

.letters .tangled { background: var(--tangle); }

/* The padding leaves room for the playhead's edges. */
.frame {
  margin: -5px;
  padding: 5px;
  overflow: auto hidden;
  overscroll-behavior-x: contain;
  scrollbar-width: none;
}

.zoom-whole .frame { overflow: visible; }

.track {
  position: relative;
  display: grid;
  gap: var(--lane-gap);
  cursor: ew-resize;
  touch-action: pan-y;
}

.track.dragging { cursor: grabbing; }

.ruler {
  position: relative;
  height: var(--ruler-height);
  background: linear-gradient(90deg, var(--edge) 1px, transparent 1px) left bottom repeat-x;
}

.ruler span,
.playhead {
  position: absolute;
  display: flex;
  justify-content: center;
  font-size: 12px;
  line-height: 20px;
  font-variant-numeric: tabular-nums;
}

.ruler span { color: var(--muted-foreground); }

.flag {
  position: absolute;
  display: flex;
  justify-content: center;
  transition: left 0.2s;
}

/* This is a small pause sign in the parade's color. */
.flag::before {
  content: "";
  flex: none;
  width: 13px;
  height: 13px;
  border-radius: 50%;
  background: linear-gradient(90deg, #fff 35%, transparent 0 65%, #fff 0) center / 6px 6px no-repeat var(--team);
  box-shadow: 0 0 0 1px var(--panel);
}

.playhead {
  inset-block: 0;
  align-items: flex-start;
  pointer-events: none;
}

.playhead::before {
  content: "";
  position: absolute;
  inset: 18px -1px -4px;
  border: 2px solid var(--foreground);
  border-radius: 5px;
}

.playhead b {
  position: relative;
  flex: none;
  min-width: 28px;
  border-radius: 7px;
  background: var(--foreground);
  color: var(--panel);
  text-align: center;
}

input:focus-visible ~ .frame .playhead b {
  outline: 3px solid var(--ring);
  outline-offset: 2px;
}

@media (max-width: 680px) {
  .timeline {
    --lane-height: clamp(36px, 130px / var(--lanes), 60px);
    --lane-gap: 4px;
    gap: 5px;
  }

  .letters b {
    width: 18px;
    height: 18px;
    font-size: 11px;
  }

  .ruler span { font-size: 10px; }
}

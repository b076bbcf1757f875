.lane {
  --cross-size: 20px;
  position: relative;
  height: var(--lane-height);
  border-radius: 6px;
  background: color-mix(in oklab, var(--edge) 30%, transparent);
}

.spine,
.tooth,
.mark {
  position: absolute;
}

.spine,
.tooth {
  bottom: 0;
  transition: left 0.28s ease-out, width 0.28s ease-out;
}

.spine {
  height: 5px;
  background: var(--team);
}

.tooth {
  display: flex;
  align-items: flex-end;
  justify-content: center;
  height: 78%;
  border: 1.5px solid var(--team);
  border-block-width: 1.5px 5px;
  border-radius: 8px 8px 0 0;
  background: color-mix(in oklab, var(--team) 50%, white);
  cursor: grab;
  touch-action: none;
}

.upper .spine,
.upper .tooth {
  top: 0;
}

.upper .tooth {
  align-items: flex-start;
  border-block-width: 5px 1.5px;
  border-radius: 0 0 8px 8px;
}

/* The lower comb is drawn over the upper, so this wins back the lane's upper half. */
.upper .tooth::before {
  content: "";
  position: absolute;
  z-index: 1;
  inset: -5px -1px auto;
  height: calc(var(--lane-height) / 2);
}

/* A press goes through these to the tooth. */
.spine,
.mark,
.ghost-tooth,
.tooth :global(svg) {
  pointer-events: none;
}

.tooth.pointed,
.tooth.held {
  background: var(--team);
}

/* The ring is drawn apart from the tooth, so that the other comb can't cover it. */
.tooth:focus-visible { outline: none; }

.tooth:focus-visible::after,
.tooth.lit::after {
  content: "";
  position: absolute;
  z-index: 4;
  inset: -2px -1px;
  border-radius: 4px;
  outline: 3px solid var(--ring);
  pointer-events: none;
}

.tooth.lit::after {
  box-shadow: 0 0 8px 6px #ffd34e;
  animation: glow 0.6s 4 alternate;
}

@keyframes glow {
  to { outline-offset: 3px; }
}

.tooth :global(svg) {
  z-index: 1;
  flex: none;
  max-width: calc(100% + 4px);
  height: 72%;
}

.ghost-tooth {
  position: absolute;
  z-index: 3;
  inset-block: 22% 0;
  border: 2px dashed var(--foreground);
  border-radius: 6px;
}

.upper .ghost-tooth { inset-block: 0 22%; }

.comb .tooth.past-end { border-inline-width: 0; }

/* These name the previewed teeth that are cut off at the timeline's end. */
.overruns {
  position: absolute;
  z-index: 4;
  inset: auto 0 0 auto;
  display: flex;
  gap: 2px;
  pointer-events: none;
}

.upper .overruns { inset-block: 0 auto; }

.overrun {
  display: flex;
  align-items: center;
  gap: 2px;
  padding-inline: 3px;
  border: 1.5px solid var(--team);
  border-radius: 5px;
  background: var(--panel);
  font-size: 11px;
  line-height: 14px;
  white-space: nowrap;
}

.overrun :global(svg) { height: 14px; }

/* The red goes behind the portraits, so that it's plain who is tangled. */
.mark {
  inset-block: 22%;
  background: var(--tangle);
  box-shadow: inset 0 0 0 0.5px #ffffff80;
}

/* A cross on each beat goes in front of them and of any ring, so that it's never hidden and needs
   no color. It keeps within its beat, so where beats are narrow it thins to a stroke. */
.cross {
  --face: var(--tangle);
  --ink: #fff;
  position: absolute;
  z-index: 5;
  inset: 0;
  width: min(100%, var(--cross-size));
  height: var(--cross-size);
  margin: auto;
  border-radius: var(--cross-size);
  background: var(--face);
  box-shadow: inset 0 0 0 0.5px var(--ink);
  container-type: inline-size;
  animation: appear 0.3s ease-out;
}

@container (min-width: 8px) {
  .cross::after {
    --stroke: transparent calc(50% - 1px), var(--ink) 0 calc(50% + 1px), transparent 0;
    content: "";
    position: absolute;
    inset: 0;
    border: 1px solid var(--ink);
    border-radius: inherit;
    background:
      linear-gradient(45deg, var(--stroke)) center / 50cqw 50cqw no-repeat,
      linear-gradient(-45deg, var(--stroke)) center / 50cqw 50cqw no-repeat;
  }
}

/* A tangle that would go is left as an empty ring, and one that would come is striped. */
.going { background: color-mix(in oklab, var(--tangle) 14%, transparent); }
.going .cross { --face: var(--panel); --ink: var(--muted-foreground); }
.going .cross::after { background: none; }

.coming { background: repeating-linear-gradient(var(--tangle) 0 3px, #fff 0 5px); }
.coming .cross { --face: var(--outline); }

/* Fully zoomed in, the crosses have the middle of the lane, and the portraits keep out of it. */
:global(.zoom-full) .lane { --cross-size: max(10px, var(--lane-height) * 0.22); }

:global(.zoom-full) .tooth :global(svg) {
  height: calc((var(--lane-height) - var(--cross-size)) / 2 - 1px);
  margin-block: -4.5px;
}

@keyframes appear {
  from { scale: 0; }
}

@media (max-width: 680px), (max-height: 520px) {
  .tooth { border-inline-width: 0.5px; }
  .mark { box-shadow: none; }
  .lane { --cross-size: 14px; }
}

/* High contrast drops backgrounds and shadows, so these ask for the theme's own colors. A mark is
   solid, hollow or striped, which shows however narrow it is. */
@media (forced-colors: active) {
  .spine { background: CanvasText; }

  .tooth.pointed,
  .tooth.held {
    background: Highlight;
  }

  .tooth.lit::after { outline: 6px double var(--ring); }

  .lane { --cross-size: 20px; }  /* A phone's smaller cross would be lost among the outlines. */
  .mark { forced-color-adjust: none; }
  .cross { --face: CanvasText; --ink: Canvas; }

  .going,
  .going .cross {
    --ink: CanvasText;
    background: Canvas;
    box-shadow: inset 0 0 0 1px CanvasText;
  }

  .coming,
  .coming .cross {
    background: repeating-linear-gradient(CanvasText 0 2px, Canvas 0 4px);
  }

  .coming .cross { --ink: CanvasText; box-shadow: none; }
  .coming .cross::after { background-color: Canvas; }
}

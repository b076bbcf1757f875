.lane {
  position: relative;
  height: var(--lane-height);
  border-radius: 6px;
  background: color-mix(in oklab, var(--edge) 30%, transparent);
}

.spine,
.tooth,
.tangle {
  position: absolute;
}

.spine,
.tooth {
  bottom: 0;
  transition: left 0.28s ease-out, width 0.28s ease-out;
}

.spine {
  height: 5px;
  background: var(--team);
}

.tooth {
  display: flex;
  align-items: flex-end;
  justify-content: center;
  height: calc(100% - 8px);
  border: 1.5px solid var(--team);
  border-block-width: 1.5px 5px;
  border-radius: 8px 8px 0 0;
  background: color-mix(in oklab, var(--team) 50%, white);
}

.upper .spine,
.upper .tooth {
  top: 0;
}

.upper .tooth {
  align-items: flex-start;
  border-block-width: 5px 1.5px;
  border-radius: 0 0 8px 8px;
}

/* A portrait stays above the marks, so that it's plain who is tangled. */
.tooth :global(svg) {
  z-index: 1;
  max-width: calc(100% + 6px);
  flex: none;
  height: 70%;
}

/* A cross marks each beat, so that a tangle doesn't rely on its color. */
.tangle {
  --stroke: transparent calc(50% - 1.2px), #fff 0 calc(50% + 1.2px), transparent 0;
  inset-block: 8px;
  border-radius: 4px;
  background:
    linear-gradient(45deg, var(--stroke)) center / min(70%, 9px) min(9px, 30%) no-repeat,
    linear-gradient(-45deg, var(--stroke)) center / min(70%, 9px) min(9px, 30%) no-repeat,
    color-mix(in srgb, var(--tangle) 88%, transparent);
  box-shadow: inset 0 0 0 0.5px #fff;
  animation: appear 0.3s ease-out;
}

@keyframes appear {
  from { scale: 1 0; }
}

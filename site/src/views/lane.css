.lane {
  position: relative;
  height: var(--lane-height);
  border-radius: 6px;
  background: color-mix(in oklab, var(--edge) 30%, transparent);
}

.spine,
.tooth,
.tangle {
  position: absolute;
}

.spine,
.tooth {
  bottom: 0;
  transition: left 0.28s ease-out, width 0.28s ease-out;
}

.spine {
  height: 5px;
  background: var(--team);
}

.tooth {
  display: flex;
  align-items: flex-end;
  justify-content: center;
  height: 78%;
  border: 1.5px solid var(--team);
  border-block-width: 1.5px 5px;
  border-radius: 8px 8px 0 0;
  background: color-mix(in oklab, var(--team) 50%, white);
}

.upper .spine,
.upper .tooth {
  top: 0;
}

.upper .tooth {
  align-items: flex-start;
  border-block-width: 5px 1.5px;
  border-radius: 0 0 8px 8px;
}

.tooth.pointed { background: var(--team); }

.tooth :global(svg) {
  z-index: 1;
  flex: none;
  max-width: calc(100% + 4px);
  height: 72%;
}

.ghost-tooth {
  position: absolute;
  z-index: 3;
  inset-block: 22% 0;
  border: 2px dashed var(--foreground);
  border-radius: 6px;
}

.upper .ghost-tooth { inset-block: 0 22%; }

/* The red goes behind the portraits, so that it's plain who is tangled. */
.tangle {
  inset-block: 22%;
  background: var(--tangle);
  box-shadow: inset 0 0 0 0.5px #ffffff80;
}

/* A cross on each beat goes in front of them, so that it's never hidden and needs no color. */
.tangle::after {
  --stroke: transparent calc(50% - 1px), #fff 0 calc(50% + 1px), transparent 0;
  content: "";
  position: absolute;
  z-index: 2;
  top: 50%;
  left: 50%;
  width: clamp(11px, 100%, 20px);
  aspect-ratio: 1;
  translate: -50% -50%;
  border-radius: 50%;
  background:
    linear-gradient(45deg, var(--stroke)) center / 50% 50% no-repeat,
    linear-gradient(-45deg, var(--stroke)) center / 50% 50% no-repeat,
    var(--tangle);
  box-shadow: 0 0 0 1px #fff;
  animation: appear 0.3s ease-out;
}

@keyframes appear {
  from { scale: 0; }
}

@media (max-width: 680px) {
  .tooth { border-inline-width: 0.5px; }
  .tangle { box-shadow: none; }
  .tangle::after { width: clamp(8px, 100%, 16px); }
}

.carpet,
.halo {
  fill: none;
  stroke: color-mix(in oklab, var(--team) 70%, white);
  stroke-width: 35;
  stroke-linecap: round;
  stroke-linejoin: round;
}

.halo {
  stroke: var(--foreground);
  stroke-width: 43;
}

.marcher { cursor: pointer; }

.target {
  fill: none;
  stroke: transparent;
  stroke-width: 42;
  stroke-linecap: round;
  pointer-events: stroke;
}

.bubble {
  --face: var(--outline);
  --sign: #fffaf0;
  stroke: var(--sign);
}

.bubble.held {
  --face: #fffaf0;
  --sign: var(--outline);
}

.bubble circle {
  fill: var(--face);
  stroke-width: 1.5;
}

.bubble path {
  stroke-width: 3;
  stroke-linecap: round;
}

.bubble text {
  fill: var(--sign);
  stroke: none;
  font-size: 13px;
  font-weight: 700;
  text-anchor: middle;
}

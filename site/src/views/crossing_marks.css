.sign circle {
  fill: var(--clear);
  stroke: #fffaf0;
  stroke-width: 2.5;
  transition: fill 0.3s;
}

.sign.tangled circle { fill: var(--tangle); }

.sign text {
  fill: #fff;
  font-size: 14px;
  font-weight: 700;
  text-anchor: middle;
}

.collision path {
  fill: var(--tangle);
  stroke: #fffaf0;
  stroke-width: 2.5;
  stroke-linejoin: round;
  pointer-events: none;
  animation: burst 0.25s ease-out;
}

@keyframes burst {
  from { scale: 0.4; }
  70% { scale: 1.15; }
}

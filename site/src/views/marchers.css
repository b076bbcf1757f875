.carpet {
  fill: none;
  stroke: color-mix(in oklab, var(--team) 70%, white);
  stroke-width: 35;
  stroke-linecap: round;
  stroke-linejoin: round;
}

.town {
  position: absolute;
  inset: 0;
  background: var(--grass);
}

svg {
  position: absolute;
  inset: 0;
  width: 100%;
  height: 100%;
  max-width: none;
}

.traffic { will-change: transform; }

path {
  fill: none;
  stroke-linejoin: round;
}

.curb {
  stroke: var(--curb);
  stroke-width: 41;
}

.street {
  stroke: color-mix(in oklab, var(--team) 13%, var(--paving));
  stroke-width: 35;
}

.arrows {
  stroke: color-mix(in oklab, var(--team), light-dark(var(--team), #403850));
  stroke-width: 2;
  stroke-linecap: round;
  opacity: 0.55;
}

.plaza { fill: var(--paving); }

.zebra {
  stroke: var(--zebra);
  stroke-width: 9;
  stroke-dasharray: 3.6 3;
}

.tint-0 { color: light-dark(#e2ab94, #7a5468); }
.tint-1 { color: light-dark(#c9b2c9, #5f4f80); }
.tint-2 { color: light-dark(#a9bcc6, #435a7c); }
.tint-3 { color: light-dark(#dcc08e, #7a6460); }

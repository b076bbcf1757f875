.ruler {
  position: relative;
  height: var(--ruler-height);
  background: linear-gradient(90deg, var(--edge) 1px, transparent 1px) left bottom repeat-x;
}

span,
.flag {
  position: absolute;
  display: flex;
  justify-content: center;
}

span {
  color: var(--muted-foreground);
  font-size: 12px;
  line-height: 20px;
  font-variant-numeric: tabular-nums;
}

.flag {
  bottom: calc(-1 * var(--lane-gap));
  padding-bottom: 4px;
  background: linear-gradient(var(--team) 0 0) center bottom / 3px 5px no-repeat;
}

.banner {
  position: relative;
  display: flex;
  flex: none;
  justify-content: center;
  height: 19px;
  border: 1.5px solid var(--team);
  border-radius: 5px;
  background: color-mix(in oklab, var(--team) 25%, white);
}

.banner :global(svg) { height: 100%; }

@media (max-width: 680px) {
  span { font-size: 10px; }
}

/* The ticks and a flag's foot are backgrounds, which high contrast would drop. */
@media (forced-colors: active) {
  .ruler {
    --edge: CanvasText;
    --muted-foreground: CanvasText;
    forced-color-adjust: none;
  }

  .flag { background-image: linear-gradient(CanvasText 0 0); }
  .banner { border-color: CanvasText; background: Canvas; }
}

.zoom-bar {
  display: flex;
  align-items: center;
  gap: 2px;
  margin: 4px 0 -6px;
}

.ignored { pointer-events: none; }

button { touch-action: manipulation; }

/* The slider is drawn as a scroll bar, whose thumb is the part that's in sight. */
input {
  --thumb: light-dark(#3d3560, #8f86c4);
  flex: 1;
  min-width: 0;
  height: 28px;
  min-height: 0;
  margin: 0 8px 0 0;
  padding: 0;
  appearance: none;
  background: linear-gradient(var(--edge) 0 0) center / 100% 4px no-repeat;
  cursor: grab;
  touch-action: none;
}

input:disabled { visibility: hidden; }

input::-webkit-slider-runnable-track { height: auto; background: none; }

input::-webkit-slider-thumb {
  margin: 0;
  width: max(var(--share), 40px);
  height: 16px;
  appearance: none;
  border-radius: 8px;
  background: var(--thumb);
}

input::-moz-range-thumb {
  width: max(var(--share), 40px);
  height: 16px;
  border: 0;
  border-radius: 8px;
  background: var(--thumb);
}

/* The thumb is a background and a shadow, which high contrast would drop. */
@media (forced-colors: active) {
  input {
    --edge: CanvasText;
    --input: CanvasText;
    --thumb: Highlight;
    forced-color-adjust: none;
  }
}

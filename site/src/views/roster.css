.parade + .parade { margin-top: 8px; }

.caption {
  display: flex;
  align-items: baseline;
  gap: 6px;
  margin-bottom: 3px;
}

h3 {
  margin: 0;
  color: color-mix(in oklab, var(--team) 62%, var(--foreground));
  font-size: 0.95rem;
}

small { color: var(--muted-foreground); }

.metronome {
  display: flex;
  align-items: center;
  align-self: center;
  gap: 4px;
  margin-left: auto;
}

.metronome i {
  width: 6px;
  height: 6px;
  border-radius: 50%;
  background: var(--edge);
}

.metronome i:first-child {
  width: 11px;
  height: 11px;
}

.metronome .lit { background: var(--team); }

.groups {
  display: grid;
  grid-template-columns: repeat(5, minmax(0, 1fr));
  gap: 4px;
}

button {
  display: grid;
  justify-items: center;
  padding: 3px 0 2px;
  border-radius: 10px;
  background: color-mix(in oklab, var(--team) 24%, #fffcf4);
  color: var(--outline);
  font-size: 10.5px;
  line-height: 14px;
  white-space: nowrap;
  cursor: pointer;
  touch-action: manipulation;
  transition: background 0.15s, translate 0.1s;
}

button.pointed { background: color-mix(in oklab, var(--team) 45%, #fffcf4); }
button:active { translate: 0 1px; }
button :global(svg) { height: 34px; }

@media (forced-colors: active) {
  .metronome i { border: 1px solid; }
  .metronome .lit { background: CanvasText; }
  button.pointed { forced-color-adjust: none; background: Highlight; color: HighlightText; }
}

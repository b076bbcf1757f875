header {
  display: flex;
  align-items: center;
  margin: -4px 0 4px;
}

h3 {
  margin: 0;
  font-size: 0.95rem;
}

small {
  margin: 0 auto 0 6px;
  color: var(--muted-foreground);
}

ol {
  display: grid;
  grid-auto-rows: 29px;
  gap: 4px;
  margin: 0;
  padding: 0;
  outline: none;
  list-style: none;
}

li {
  display: flex;
  margin: 0;
  border-radius: 8px;
}

.blank {
  align-items: center;
  justify-content: center;
  border: 1.5px dashed var(--edge);
  color: var(--muted-foreground);
  font-size: 0.75rem;
}

.blank:not(.extra) { background: color-mix(in oklab, var(--edge) 35%, transparent); }

.ticket {
  background: color-mix(in oklab, var(--team) 24%, #fffcf4);
  color: var(--outline);
}

.ticket button {
  display: flex;
  align-items: center;
  justify-content: center;
  width: 32px;
  min-height: 0;
  padding: 0;
  border-radius: 8px;
  color: inherit;
  cursor: pointer;
  touch-action: manipulation;
}

.ticket button:hover:enabled { background: color-mix(in oklab, var(--team) 45%, #fffcf4); }
.ticket button:disabled { opacity: 0.3; cursor: default; }

.ticket .name {
  flex: 1;
  justify-content: flex-start;
  gap: 8px;
  padding-left: 8px;
  font-size: 0.85rem;
}

.name :global(svg) {
  width: 22px;
  height: 25px;
}

@media (pointer: coarse) {
  ol { grid-auto-rows: 40px; }
  .ticket button { width: 42px; }
}

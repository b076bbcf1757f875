.current {
  min-width: 0;
  border-color: var(--edge);
  background: var(--panel);
}

.current b {
  overflow: hidden;
  text-overflow: ellipsis;
}

small { color: var(--muted-foreground); }

.puzzles {
  width: min(56rem, 100vw - 1.5rem);
  max-width: none;
}

header {
  display: flex;
  align-items: center;
  gap: 12px;
}

h2,
p { margin: 0; }

p {
  margin-right: auto;
  color: var(--muted-foreground);
}

.cards {
  display: grid;
  grid-template-columns: repeat(auto-fill, minmax(min(11rem, 45%), 1fr));
  gap: 8px;
}

.puzzle {
  display: grid;
  grid-template-columns: minmax(0, 1fr);
  align-content: start;
  gap: 2px;
  padding: 6px;
  border-radius: 14px;
  font-size: 0.9rem;
  text-align: left;
  cursor: pointer;
}

.puzzle:hover { background: var(--paper); }
.puzzle[aria-current] { box-shadow: inset 0 0 0 2px var(--primary); }

.facts {
  flex-wrap: wrap;
  display: flex;
  align-items: center;
  justify-content: space-between;
}

.thumbnail {
  width: 100%;
  height: auto;
  margin-bottom: 3px;
  border-radius: 9px;
  background: var(--grass);
}

.thumbnail path {
  fill: none;
  stroke: var(--team);
  stroke-width: 24;
  stroke-linejoin: round;
}

.thumbnail .casing {
  stroke: var(--paving);
  stroke-width: 46;
}

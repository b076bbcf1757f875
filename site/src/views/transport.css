.transport {
  display: flex;
  flex: none;
  gap: 2px;
}

button { touch-action: manipulation; }

.play {
  width: 5.6rem;
  margin-right: 6px;
}

.play :global(svg) { fill: currentColor; }

.verdict {
  display: flex;
  align-items: center;
  justify-content: space-between;
  gap: 8px;
  padding: 8px 14px;
  border-radius: 16px;
  background: light-dark(#fde3df, #47213a);
  transition: background 0.3s;
}

h2 {
  margin: 0;
  color: light-dark(#b81732, #ff9aa8);
  font-size: 1.5rem;
  line-height: 1.2;
}

p {
  margin: 0;
  font-size: 0.85rem;
}

.solved { background: light-dark(#ffeab0, #463a22); }
.solved h2 { color: var(--foreground); }

.stars {
  display: inline-flex;
  color: var(--muted-foreground);
}

.stars span { display: flex; }
.stars span:not(.won) { opacity: 0.45; }
.won { color: light-dark(#a86a00, #ffd34e); }
.won :global(svg) { fill: #ffc531; }

.headline {
  display: flex;
  align-items: center;
  gap: 8px;
}

.finale {
  width: 5.5rem;
  line-height: 1.2;
  text-align: center;
}

.verdict .stars :global(svg) {
  width: 22px;
  height: 22px;
}

.verdict .won { animation: award 0.4s backwards; }
.verdict .won:nth-child(2) { animation-delay: 0.15s; }
.verdict .won:nth-child(3) { animation-delay: 0.3s; }

@keyframes award {
  from { scale: 0; rotate: -70deg; }
  70% { scale: 1.4; }
}

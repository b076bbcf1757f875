.confetti {
  position: absolute;
  inset: 0;
  pointer-events: none;
  container-type: size;
}

i {
  position: absolute;
  top: -20px;
  width: 8px;
  height: 13px;
  border-radius: 2px;
  background: #f0625a;
  animation: fall linear;
}

i:nth-child(5n + 1) { background: #3a78e0; }
i:nth-child(5n + 2) { background: #ffc531; }
i:nth-child(5n + 3) { background: #12a088; }
i:nth-child(5n + 4) { background: #fffaf0; }

@keyframes fall {
  to { transform: translate(40px, calc(100cqh + 40px)) rotate3d(1, 2, 1, 900deg); }
}

@media (prefers-reduced-motion: reduce) {
  .confetti { display: none; }
}

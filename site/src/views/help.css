ol {
  display: grid;
  gap: 6px;
  margin: 0;
  padding-left: 1.3em;
}

ol,
p,
.keys {
  font-size: 0.9rem;
  line-height: 1.4;
}

p { margin: 10px 0 0; }
li { margin: 0; }
li::marker { font-weight: 700; }

/* The button gets the focus, so it stays in sight, or the help would open at its end. */
footer {
  position: sticky;
  bottom: 0;
  padding-block: 8px 16px;
  background: inherit;
}

.help { padding-bottom: 0; }

@media (pointer: coarse) {
  .keys { display: none; }
}

ol {
  display: grid;
  gap: 6px;
  margin: 0;
  padding-left: 1.3em;
}

ol,
p,
.keys {
  font-size: 0.9rem;
  line-height: 1.4;
}

p { margin: 10px 0 0; }
li { margin: 0; }
li::marker { font-weight: 700; }

@media (pointer: coarse) {
  .keys { display: none; }
}

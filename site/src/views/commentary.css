/* Room is kept for the longest words, so that nothing jumps under the pointer when they change.
   `--lines` is how many lines that room holds:

     Window's width in pixels    The words are          Lines
     over 1240                   beside the buttons     2
     1101 to 1240                beside                 3
     901 to 1100                 under                  2
     681 to 900                  beside                 3
     521 to 680                  under                  2
     up to 520                   under                  3

   On a phone that's sideways they're always under, with 2 lines from 800 pixels wide, or else 3. */

/* Beside the buttons, it's the row that keeps the room. */
.deck-top {
  --lines: 2;
  display: flex;
  align-items: center;
  gap: 14px;
  min-height: calc(var(--lines) * 1.125rem);
  margin-bottom: 6px;
}

.commentary {
  margin: 0;
  font-size: 0.92rem;
  line-height: 1.2;
}

@media (max-width: 1240px) {
  .deck-top { --lines: 3; }
}

/* Under the buttons, the words keep their own room. */
@media (max-width: 680px),
  (min-width: 901px) and (max-width: 1100px),
  (max-height: 520px) and (min-width: 600px) {
  .deck-top {
    flex-direction: column;
    gap: 4px;
    margin-bottom: 2px;
  }

  .commentary {
    --lines: 2;
    min-height: calc(var(--lines) * 1.2em + 0.1em);
    font-size: 0.82rem;
    text-align: center;
  }
}

@media (max-width: 520px), (max-height: 520px) and (min-width: 600px) and (max-width: 799px) {
  .commentary { --lines: 3; }
}

/* A phone that's sideways has no height to spare. */
@media (max-height: 520px) and (min-width: 600px) {
  .deck-top {
    gap: 2px;
    margin-bottom: 0;
  }

  .commentary { font-size: 0.78rem; }
}

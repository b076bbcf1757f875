# Reviews

## 2027-01-09, at b2999a7

One small bug. No wrong tooth, tangle, star or hint, no lost progress in play, and no panic.

### The bug

**Undo and Redo don't play the show when they clear the last tangle.**

- Input: in Opening Day, click the cake in the roster, then Undo, Next tangle and Redo. Or, from that
  cleared puzzle, Clear all pauses and then Undo.
- Right answer: the show plays from beat 0. README.md says that a drag that clears the last tangle
  plays it from the start, "as does any other change that clears it".
- What it did: it said "All clear!" with three stars, but the playhead stayed on beat 8 and nothing
  played. Giving the same pause by a click does play it.

### For the owner to decide

1. **The timeline's end moves in ordinary play,** and not only in odd cases like the one in
   README.md's question. The ticket asked that it not creep. Following the hints from no pauses moves
   it in four puzzles: The Long Way Round (70 to 71), Rush Hour (37 to 38), Slow Waltz (85 to 86, on
   the first hint) and Clockwork (52 to 53 to 56). One pause is enough to move it in six of the
   twelve. A stretched timeline has no empty beats, so Clockwork's winning show stops with the train
   still on crossing B.
2. **A drag can give a pause past the end,** though README.md says that a pause can't be given there.
   In The Grand Jubilee, which ends on 61, dragging the dragon at C from 51 to 66 gives pauses up to
   beat 63, and the end goes to 74. That follows the rule for stops and loses nothing, so it's
   probably the sentence that's too wide.
3. **On a device that's set to reduce motion, clearing a puzzle doesn't play the show.** That looks
   deliberate, but README.md's rule has no such exception.

### What was tried

The built page was driven in Chromium, in real time, and compared with a separately written model.

- About 2,500 random steps over all twelve puzzles, by mouse at 1280x800 and by finger at 360x740 and
  844x390: drags, Escape, moves by key, clicks, moving and taking back pauses, Undo, Redo, Hint, zoom
  and panning. The teeth, marks, previews, end, stars and saved pauses agreed, but for four drags at
  844x390 that began on a toast. Several toasts at once cover the lanes there until they go.
- A search of its own gave the same twelve pars. It agreed with 210 hints from 48 random plans on
  whether a pause had to be taken back, and each run of hints ended in three stars. On the five last
  puzzles, with the allowance used up, a hint took at most 0.15 seconds.
- Two tabs on one puzzle, clearing the pauses and getting them back, a reload, letting go far outside
  the timeline, keys behind a dialog, the pan slider at five pixel ratios, and Play at the end.
- A save that's cut short, and one with a bad number. The game starts afresh, without its
  stars, and keeps the old text. That's in README.md's limits, and the owner has already settled it.

Sound and other browsers weren't tried.

# Reviews

## 2027-01-09, at b2999a7

One small bug. No wrong tooth, tangle, star or hint, no lost progress in play, and no panic.

### The bug

**Undo and Redo don't play the show when they clear the last tangle.**

- Input: in Opening Day, click the cake in the roster, then Undo, Next tangle and Redo. Or, from that
  cleared puzzle, Clear all pauses and then Undo.
- Right answer: the show plays from beat 0. README.md says that a drag that clears the last tangle
  plays it from the start, "as does any other change that clears it".
- What it did: it said "All clear!" with three stars, but the playhead stayed on beat 8 and nothing
  played. Giving the same pause by a click does play it.

### For the owner to decide

1. **The timeline's end moves in ordinary play,** and not only in odd cases like the one in
   README.md's question. The ticket asked that it not creep. Following the hints from no pauses moves
   it in four puzzles: The Long Way Round (70 to 71), Rush Hour (37 to 38), Slow Waltz (85 to 86, on
   the first hint) and Clockwork (52 to 53 to 56). One pause is enough to move it in six of the
   twelve. A stretched timeline has no empty beats, so Clockwork's winning show stops with the train
   still on crossing B.
2. **A drag can give a pause past the end,** though README.md says that a pause can't be given there.
   In The Grand Jubilee, which ends on 61, dragging the dragon at C from 51 to 66 gives pauses up to
   beat 63, and the end goes to 74. That follows the rule for stops and loses nothing, so it's
   probably the sentence that's too wide.
3. **On a device that's set to reduce motion, clearing a puzzle doesn't play the show.** That looks
   deliberate, but README.md's rule has no such exception.

### What was tried

The built page was driven in Chromium, in real time, and compared with a separately written model.

- About 2,500 random steps over all twelve puzzles, by mouse at 1280x800 and by finger at 360x740 and
  844x390: drags, Escape, moves by key, clicks, moving and taking back pauses, Undo, Redo, Hint, zoom
  and panning. The teeth, marks, previews, end, stars and saved pauses agreed, but for four drags at
  844x390 that began on a toast. Several toasts at once cover the lanes there until they go.
- A search of its own gave the same twelve pars. It agreed with 210 hints from 48 random plans on
  whether a pause had to be taken back, and each run of hints ended in three stars. On the five last
  puzzles, with the allowance used up, a hint took at most 0.15 seconds.
- Two tabs on one puzzle, clearing the pauses and getting them back, a reload, letting go far outside
  the timeline, keys behind a dialog, the pan slider at five pixel ratios, and Play at the end.
- A save that's cut short, and one with a bad number. The game starts afresh, without its
  stars, and keeps the old text. That's in README.md's limits, and the owner has already settled it.

Sound and other browsers weren't tried.

## 2027-01-09, a second look, at e95c01e

Three small bugs, none of which loses anything. The code hasn't changed, so the bug above still stands.

### The bugs

**1. After a key is pressed, the preview is of a different group from the one that's pointed at.**

- Input: in Opening Day, by mouse, click the cake in the roster, and press Ctrl+Z and Home. Point at
  the whale in the roster, press Right, and click without moving.
- Right answer: the preview stays on the whale, with "1 pause and 2 tangles". README.md says that
  pointing at a group first shows what clicking it would do.
- What it did: on Right, the words became "Pausing the cake on beat 2 would hold up nobody else. That
  makes 1 pause and no tangles", and the outline and the highlight went to the cake too. The click
  then paused the whale, and gave 2 tangles.
- It goes to whichever group was last clicked in the roster. Ctrl+Z does it too, and so does pointing
  on the map. Moving the pointer within the group doesn't bring the right preview back.

**2. With high contrast on, tangles aren't marked on a long timeline.**

- Input: open Slow Waltz at 1024x800, with Chromium emulating `forced-colors: active`, as Windows's
  contrast themes set it.
- Right answer: ten marks. SPEC.md says that every beat on which two groups share a crossing is marked.
- What it did: it said "10 tangles", but no mark could be seen in either lane. Tangled teeth only run
  together into one outline. Where beats are wider, as after Zoom in, each mark is an empty ring,
  which is otherwise the sign for a tangle that would go. The pan slider's thumb can't be seen either.

**3. Clicking a second group in the roster turns the preview off.**

- Input: in Opening Day, by mouse, click the whale in the roster, then the ducks, and stay on the ducks.
- Right answer: "Pausing the ducks on beat 2 would hold up nobody else…". The ducks are pointed at, a
  pause is left, and the click on the whale did go on to preview the whale's next pause.
- What it did: it showed the puzzle's tip and no preview, until the pointer left and came back.

### For the owner to decide

1. **On a phone, scrolling the page from a lane's empty part moves the playhead and stops Play.** In
   Slow Waltz at 360x740, a swipe straight up near lane A's right end scrolled the page and put the
   playhead on 83. The roster is below the lanes, and the pause that it gives depends on the playhead.
2. **A double click on Take back takes back two pauses,** since the next one slides under the pointer.
3. **With two tabs on different puzzles, a reload can change puzzle.** It opens the one that was last
   chosen in either tab. Both puzzles keep their pauses.

### What was tried

The built page was driven in Chromium, in real time, at what the first review didn't list.

- Storage that's full, blocked, or cleared from another tab, and Back to a page that the browser had
  kept while another tab changed it. Play goes on when saving fails. Full storage gets a notice, and
  everything is saved by the next change once there's room.
- Sound, by watching the notes that are started, and not by ear: Opening Day's whole show, muting, a
  reload, and Escape or a drag as the first thing done.
- The words and bubbles against a separate model, on 72 random plans over all twelve puzzles: 261
  previews of who's held up, 261 groups' bubbles, and 96 reasons why a tooth goes no further. None
  was wrong.
- About 4,000 random steps that mix keys, buttons, dialogs and resizing with a held tooth or playhead,
  by mouse and finger. There was no panic or stuck drag, and the 42 drags that were let go gave the
  counts that they'd previewed.
- A finger's tap on each group that starts on a phone's map, which picked the right one every time.
- Turning a phone while zoomed or dragging, a right click during a drag, keys after the focused button
  has gone, a double click on a puzzle's card, dark mode, and windows down to 320x568.

Other browsers, a real phone and a screen reader weren't tried.

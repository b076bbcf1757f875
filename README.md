# Parades at the Crossroads

Two or three parades have been booked through the same streets, each at its own tempo. Add a few
pauses, so that they pass through each other like the teeth of combs. There are twelve puzzles.

- **Drag along the ruler** or a lane's empty parts, or press Play. Each crossing has a lane. A tooth
  is one group's time on that crossing, and a red mark is a *tangle*: a beat on which two groups
  share it.
- **Drag a tooth** into a gap, by mouse or finger, or give it the focus and press Shift+Right or
  Shift+Left. That gives its group pauses, or takes them back.
- **Click a group,** on the map or in the roster, and it marks time in place of its next step.
  Pointing at it first shows who would be held up, and what would become of the teeth and tangles.
- **Clear every tangle.** The fewest pauses possible win three stars. You may use two more, at a
  star each. A pause can be moved, taken back or undone, and Hint works from the ones you've given.

Press `?` for the keys. Progress stays in the browser. Two tabs that have the same puzzle open show
the same pauses, and a change in one starts Undo afresh in the other.

The page is written in Stet, whose pages are experimental. It has been tried only in Chromium.

    stet run --watch                  # serves it at http://127.0.0.1:8080 (needs Node 22.15)
    stet prove --thorough
    stet test --thorough --scripts    # most page tests need Chromium, and so do the scripts
    stet release                      # writes the site to site/dist

## The rules

The town has one clock, which counts whole beats. A parade's own beats are every first, second,
third or fourth of those. On each of them, a group goes one square forward, unless it has been told
to pause or the group ahead is in the way. Nobody hurries to catch up.

A pause lasts one of its parade's own beats, so it's longer in a slower parade. Groups in a tangle
march on, so that all the later tangles can be seen too.

**The timeline's end.** It's two beats after the last beat that any tooth covers with no pauses. The
ruler, scrubbing, Next beat, panning and Play all stop there, and Play then starts again from 0.

- The end moves only if a tooth, a tangle or a pause would be past it. The timeline then stretches
  just far enough to hold them, even in a winning answer, and goes back when they do. A playhead
  that's left past the end goes to the end, and Play stops.
- A drag or a move by key may give pauses past the end. A click on a group, or moving a pause, may
  not. One that's already there is kept, such as one that was saved when the timeline was longer.
- A preview never moves the end. A tooth that would run past it is cut off there, and a label gives
  the beats that it would cover.

**The show.** Any change that clears the last tangle plays the show from the start, including a
drag, Undo and Redo. It doesn't start by itself on a device that's set to reduce motion, after a
reload, on opening a cleared puzzle, or when another tab clears it.

**Previews.** The group that's under the pointer is previewed, on the map or in the roster, and the
preview is worked out afresh whenever the playhead or the pauses change. A group that Tab reaches is
previewed in its place while it has the focus, until the pointer next moves over a group. Clicking a
group whose preview is showing gives just that pause, and the counts that it promised.

**Stops.** A tooth's *arrival* is its first beat. Its *stops* are its present arrival, and those
that these changes give. Where several give the same arrival, the fewest changes are used.

- Later: pause its group on the arrival, then on the new arrival, and so on while pauses are left.
- Earlier: take back its group's own pauses from before the arrival, latest beat first.

**Dragging.**

- A tooth aims at its arrival plus the distance dragged, and snaps to the nearest stop. A tie, to
  within half a pixel, goes to fewer changes.
- While it's held, the timeline shows where every tooth would go and which tangles would go and
  come, and the words count the pauses and tangles. Nothing is saved, and no star is won.
- Letting go makes just that change, as one step for Undo. Escape, an interrupted touch, or any
  other change of pauses or puzzle cancels it. A second finger is ignored.
- A drag or a move by key stops Play, and leaves the playhead where it is, unless it starts the
  show.
- At a tooth's last stop, the words say why it goes no further. If pauses ahead make it late, they
  name the nearest group whose pauses do, which may not be the one just in front.
- Where teeth overlap, the lane's upper half picks the upper one, and its lower half the lower.
- A press on a tooth that moves less than 3 pixels, or 5 by finger, is a tap. It only moves the
  playhead to the beat that was pressed.

**Scrolling.** Scrolling the page never changes the pauses, the playhead or Play. So a finger or a
pen on the ruler or a lane's empty parts moves the playhead only when it lifts from a tap, or once
it has gone 16 pixels sideways, and further than up or down. A finger that lands there to stop the
page's glide is no tap. A touch on a tooth never scrolls, and always takes hold of the tooth.

**Hints.** Hint prefers a pause on an arrival. It then lights that tooth, brings it into view and
names its crossing. A hint to pause a group shows only while a click on the group would give that
very pause, and its tooth goes dark when it goes. Its words take the place of those about a group
that's pointed at, but not a drag's.

**Zoom.** Each puzzle opens whole, and three steps of zoom reach at least 32 pixels a beat. The
slider under the lanes pans, as does scrolling sideways, and neither moves the playhead. Zooming, or
moving the playhead, brings the playhead into view.

**High contrast.** Every tangled beat has a mark that can be seen, at every zoom, with high contrast
on or off. With it on, a tangle that stays is solid on red, one that would go is hollow, and one
that would come is striped. A hint's lit tooth has a double ring.

## Limits

- If any part of the saved progress can't be read, as after an edit by hand, the game starts afresh
  and says nothing. The old text is kept in the browser under `parades.unread`.
- A swipe up or down that starts within a few pixels of a tooth does nothing, since the browser
  won't scroll from there.
- Undo is forgotten on a reload or a change of puzzle.
- Each click on Take back takes back one pause, so a double click may take two.
- A reload opens the puzzle that was last chosen in any tab.

## What's proved

These hold for any parades and any pauses, and not only for the twelve puzzles. They're about what
the game works out. That the page asks for the right thing, and draws the answer, is only tested.

**Marching**

- The positions that are worked out for a set of pauses are exactly those that the rule above gives.
- Groups keep their order, and never overlap along their route.
- A group moves only on its parade's beats, and then by one square.
- One more pause changes nothing for other parades, for the groups ahead, or on earlier beats. It
  brings nobody forward, and costs nobody more than one square.
- A pause takes away the step that its own group would have taken on that beat. Otherwise a group
  loses a step to it only while it's right behind a group that the pause has delayed.
- A pause on a group's next step is always a new one, and does cost it that step.

**Tangles and teeth**

- A route goes through each of its corners, never skips a square, and never leaves the straight
  lines between them. Every square where routes meet is found as a crossing, including where a
  route crosses itself.
- The list of tangles has every beat on which two groups share a crossing, once each and in order,
  and nothing else. Two groups can't be on the same square of a route without being in that list.
- A tooth covers just the beats on which its group is on the crossing. Two teeth overlap on just
  the beats that are tangles.

**The timeline's end**

- With no pauses, it's two beats after the last beat on which anyone is on a crossing, or beat 2 if
  nobody ever is. Pauses never bring it earlier.
- No tooth, tangle or pause is after it.
- If it's later than with no pauses, someone is on a crossing on that very beat, or has a pause
  there. So it never stretches further than it must.

**Moving a tooth**

- A move changes only that group's pauses, within the allowance. Going later only adds pauses, and
  going earlier only takes them back.
- It never moves a group ahead or another parade, and going later changes nothing before the
  tooth's old arrival.
- The tooth arrives on the beat that its stop says.
- The search for the stop that's nearest to a point finds it. The rest of snapping is only tested:
  which stops there are, where a drag aims and lands, and that a tie goes to fewer changes.

**Panning**

- Bringing some beats into view shows them all, or their start if they don't fit, and never pans
  past either end.

**The fewest pauses, and hints**

- The solver's answer clears every tangle, and no answer with fewer pauses does. If it finds none
  within a limit, there is none.
- There's no hint exactly when the pauses already win three stars. A pause that's suggested is part
  of a three-star answer that keeps all the player's own, and the player is told to take one back
  only if there's no such answer.

**Pauses, stars and saving**

- The player's *plan*, which is the pauses that they've given, never has more than it's allowed, or
  the same pause twice.
- A pause that's moved goes to the nearest of its parade's beats, in the direction asked, on which
  its group doesn't already pause. The move is refused only if the timeline has no such beat.
- The rating is three stars for no tangles within par, two for one pause more, one for two more,
  and otherwise none.
- Recording a result never lowers a puzzle's best, and leaves the other puzzles alone.
- A saved pause is loaded only if it *fits*: it's for one of the puzzle's groups, on one of its
  parade's beats, and no later than a cutoff by which everyone has crossed, whatever the pauses.
- One that fits is left out only if the plan is full, and a plan whose pauses all fit comes back just
  as it was. That every pause the player can give does fit, and so outlasts a reload, is only tested.

## Where the proofs stop

They're about the functions in site/src/rules, and don't show that a call ends, or never panics. An
index out of range, a show with more pauses than it has room for, or a hint for a puzzle that can't
be cleared at par, is checked at run time.

## What's only tested

- That each puzzle's par is the number that the solver finds. A test runs it on all twelve, and
  plays each answer out on a plain board, which does its own marching. "It can't be done with
  fewer" rests on that test and the solver's proof.
- That hints take back as few pauses as they can, never ask for one of those again, and end in
  three stars.
- That a hint prefers an arrival. A test follows the hints from no pauses in all twelve puzzles.
- Which stops a tooth has, and which one a drag lands on. Random drags are compared with the plain
  board. The reason why a tooth goes no further is tested on examples.
- That letting go gives what was previewed, saves nothing until then, and is one step for Undo. A
  page test checks that on three puzzles at every zoom, and that the teeth and marks are then on the
  plain board's beats.
- That the right group is previewed, and that a click on it keeps the promise. A page test mixes
  pointing, clicks and keys at random on three puzzles, and compares the words with the plain board.
- That the ruler, the playhead, Play and panning stop at the timeline's end, and that a preview is
  cut off there and labeled. Page tests check after each event that the playhead is on the timeline.
  That a hint's pause is on the timeline is tested on random plans.
- That scrolling changes nothing. A page test swipes at random on a phone's timeline, map and
  roster, and test/gliding.mjs stops the page after a flick. No test uses a pen.
- When the show plays. A page test makes changes of every kind at random, and undoes and redoes
  each.
- That a route takes its corners in order, without doubling back.
- All that's drawn. For all twelve puzzles, page tests compare the timeline's marks and teeth, and
  the map's groups and marks, with the plain board. They do so with no pauses and with one set that
  uses up the allowance, for which they read the map on every beat. The previews, the bubbles and
  the words are read back on a few puzzles. One test checks, at twelve widths, that a preview moves
  nothing. Others check that crosses cover no neighbor or portrait at full zoom, and no neighbor on
  a phone's whole timeline, and that every puzzle fits 844x390.
- That the marks can be seen. test/contrast.mjs reads the screen's pixels, with Chromium's light and
  dark forced colors. It checks Slow Waltz's marks in all three looks, the thumb and a lit tooth at
  every zoom. It also checks every puzzle's first marks on a phone, with high contrast on and off.
  Windows's own contrast themes haven't been tried.
- All the controls. Page tests play all twelve puzzles to the end, and check after each event that
  every pause in the plan fits its puzzle.
- Reading and writing the browser's storage, with one tab or two. Page tests check after each event
  that the pauses on show are the saved ones.
- Which notes go with which beat. No test listens to the sound itself.

## The code

| In site/src | What it has |
|-|-|
| rules/ | The rules, with no vars or views. Start at march.stet, march_laws.stet and show.stet. The puzzles are in levels.stet, a tooth's moves in stops.stet, and the timeline's end in timeline.stet. The solver's proof is in lag_laws.stet and solver_laws.stet, and the plain board in board.tests |
| state/ | The open puzzle, the playhead, the drag, the zoom, and what the player can do |
| views/ | The map, the timeline and the panels, with their styles |
| art/ | The drawings, the map's geometry and the music |

It uses Stet's look, icons, dialog, toasts, tooltips, shortcuts and undo. It leaves out
extra/zoomable, since the whole town has to be in sight while the timeline is dragged, and the
roster has a large button for each group where the map is small. Nor does that suit the timeline,
which zooms only sideways and keeps dragging for the teeth and the playhead, and its buttons can't
say "Whole timeline". It leaves out extra/gestures, which takes a second finger for a pinch, and
ten pixels of a drag for a tap. That's up to three beats on a phone.

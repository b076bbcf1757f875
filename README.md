# Parades at the Crossroads

This is a puzzle game for the browser. Two or three parades have been booked through the same
streets, and you have to get them past each other. There are twelve puzzles.

The town has one clock, which counts whole *beats*. A parade is a line of *groups*, such as bands
and floats, and it steps at its own tempo. A *crossing* is a square where two routes meet, or where
one crosses itself.

Under the map is a timeline, with a ruler of beats and a lane for each crossing. Its playhead marks
the beat that the map shows. Each block in a lane is a *tooth*, which covers the beats that one
group spends on that crossing. A *tangle* is a beat on which two groups share a crossing, so their
teeth overlap, and it has a red mark.

A *pause* tells one group to mark time in place of a step, which makes it late for every crossing
that's still ahead. You win by clearing every tangle with as few pauses as you can, so that the
parades pass through each other like the teeth of combs.

## Start it, and win Opening Day

You need Stet, the language that the game is written in, and Node 22.15 or later. Run this in the
project's folder:

    stet run --watch

1. Open http://127.0.0.1:8080. A first visit starts on Opening Day, which says "1 tangle".
2. Press T to go to that tangle, on beat 8. The words above the timeline say "At A, the brass band
   and the cake are tangled."
3. Find the cake's tooth, which is the gold one on beats 8 and 9. Drag it two beats to the right,
   and keep holding it. The words say "The cake would arrive on beat 10, with 1 pause and no
   tangles."
4. Let go. The list of pauses has "Cake, beat 8", and the page says "All clear!" with three stars.
5. Click Next to open Market Day. You can press `?` at any time to see all the keys.

## The rules

**Marching.** A parade's own beats are every first, second, third or fourth of the town's. On each
of them, a group goes one square forward, unless it has been told to pause or the group ahead is in
the way. Nobody hurries to catch up. A pause lasts one of its parade's own beats, so it's longer in
a slower parade. Groups in a tangle march on, so that all the later tangles can be seen too.

**Stars.** Clearing every tangle with the fewest pauses possible wins three stars. You may use two
more pauses, and each costs a star. Each puzzle keeps the most stars that you've won in it.

**The show.** Any change that clears the last tangle plays the show, which is the whole timeline
from its start. That includes a drag, Undo and Redo. It doesn't start by itself on a device that's
set to reduce motion, after a reload, on opening a cleared puzzle, or when another tab clears it.

**Giving pauses.** Click a group, on the map or in the roster of groups, and it marks time in place
of its next step after the playhead. You can also move a tooth, by dragging it with a mouse or a
finger, or by giving it the focus and pressing Shift+Right or Shift+Left. A pause in the list can be
moved, taken back or undone. Moving it goes to the nearest of its parade's beats, earlier or later,
on which its group doesn't already pause. Each click on Take back takes one pause, so a double click
may take two.

**Previews.** Pointing at a group, on the map or in the roster, shows who its pause would hold up,
and what would become of the teeth and tangles. That's worked out afresh whenever the playhead or
the pauses change. A group that Tab reaches is previewed instead while it has the focus, until the
pointer next moves over a group. Clicking a group whose preview is showing gives just that pause,
and the counts that it promised.

**Moving a tooth.** A tooth's first beat is its *arrival*, and the arrivals that it can be moved to
are its *stops*. One stop is where it is now. The later ones come from pausing its group on the
arrival, then on the new arrival, and so on while pauses are left. The earlier ones come from taking
back its group's own pauses from before the arrival, latest beat first. Where several of those give
the same arrival, the fewest changes are used.

- A dragged tooth aims at its arrival plus the distance dragged, and snaps to the nearest stop. A
  tie, to within half a pixel, goes to fewer changes.
- While it's held, the timeline previews where every tooth would go and which tangles would go and
  come, and the words count the pauses and tangles. Nothing is saved, and no star is won.
- Letting go makes just that change, as one step for Undo. Escape, an interrupted touch, or any
  other change of pauses or puzzle cancels the drag. A second finger is ignored.
- A drag or a move by key stops Play. It leaves the playhead where it is, unless it clears the
  puzzle and so starts the show.
- At a tooth's last stop, the words say why it goes no further. If pauses ahead make it late, they
  name the nearest group whose pauses do, which may not be the one just in front.
- Where teeth overlap, the lane's upper half picks the upper one, and its lower half the lower.
- A press on a tooth that moves less than 3 pixels, or 5 by finger, is a tap. It only moves the
  playhead to the beat that was pressed.

**The playhead and scrolling.** To move the playhead, press Play, or drag along the ruler or a
lane's empty parts. Scrolling the page never changes the pauses, the playhead or Play. So a finger
or a pen there moves the playhead only when it lifts from a tap, or once it has gone 16 pixels
sideways, and further than up or down. A finger that lands there to stop the page's glide is no tap.
A touch on a tooth never scrolls, and always takes hold of the tooth. A swipe up or down that starts
within a few pixels of one does nothing, since the browser won't scroll from there.

**The timeline's end.** The timeline ends two beats after the last beat that any tooth covers with
no pauses. The ruler, the playhead, Next beat, panning and Play all stop there, and pressing Play
then starts again from 0.

- The end moves only if a tooth, a tangle or a pause would be past it. The timeline then stretches
  just far enough to hold them, even in a winning answer, and goes back when they do. A playhead
  that's left past the end goes to the end, and Play stops.
- Moving a tooth may give pauses past the end, but clicking a group or moving a pause may not. A
  pause that's already there is kept, such as one that was saved when the timeline was longer.
- A preview never moves the end. A tooth that would run past it is cut off there, and a label gives
  the beats that it would cover.

**Zoom.** Each puzzle opens whole, and three steps of zoom reach at least 32 pixels a beat. The
slider under the lanes pans, as does scrolling sideways, and neither moves the playhead. Zooming, or
moving the playhead, brings the playhead into view.

**Hints.** Until your pauses win three stars, Hint works from them, and suggests one to add or take
back. It prefers a pause on an arrival, and then lights that tooth, brings it into view and names
its crossing. A hint to pause a group shows only while a click on the group would give that very
pause, and its tooth goes dark when it goes. Its words take the place of those about a group that's
pointed at, but not a drag's.

**High contrast.** Every tangled beat has a mark that can be seen, at every zoom, with high contrast
on or off. With it on, a tangle that stays is solid on red, one that would go is hollow, and one
that would come is striped. A hint's lit tooth has a double ring.

**Saving.** Your stars and pauses stay in the browser. Two tabs that have the same puzzle open show
the same pauses, and a reload opens the puzzle that was last chosen in any tab. Undo starts afresh
after a reload, a change of puzzle, or another tab's change to this puzzle. If any part of the saved
progress can't be read, as after an edit by hand, the game starts afresh and says nothing. The old
text is then kept in the browser under `parades.unread`.

**Browsers.** Stet's pages are experimental, and the game has been tried only in Chromium.

## What's proved, and what's only tested

These are proved for any parades and any pauses, and not only for the twelve puzzles:

- **Marching** follows the rule above. Groups keep their order and never overlap along their route,
  and one more pause never brings anyone forward, or delays another parade or a group ahead.
- **Every tangle is found,** once, and nothing else is. A tooth covers just the beats on which its
  group is on the crossing, so teeth overlap on just the tangles.
- **The timeline's end** is where its rule puts it, so no tooth, tangle or pause is past it.
  Bringing beats into view never pans past either end.
- **Moving a tooth** changes only its own group's pauses, and it arrives where its stop says. A
  pause that's moved goes to the nearest free beat.
- **The solver** finds an answer with the fewest pauses, if there's one within its limit. A pause
  that a hint suggests is part of a three-star answer that keeps all of yours, and you're told to
  take one back only if there's no such answer.
- **Stars** follow their rule, and recording a result never lowers a puzzle's best. You never have
  more pauses than are allowed, or the same one twice. A saved pause is loaded only if it fits its
  puzzle, and one that fits is left out only if there's no room for it.

The claims in site/src/rules say the rest. They don't show that a call ends or never panics, so an
index out of range, for one, is checked at run time.

These are only tested, often against a *plain board*, which is a slow model that does its own
marching:

- Each puzzle's three-star number is the one that the solver finds. "It can't be done with fewer"
  rests on that test and the solver's proof.
- A tooth has the right stops, and a drag lands on the right one. Hints prefer an arrival, take back
  as few pauses as they can, and end in three stars. Routes take their corners in order.
- The page asks the rules for the right thing, and draws their answer. That covers the controls, the
  previews, the words, the show, scrolling, the layout and high contrast.
- Every pause that you can give fits its puzzle and is saved, with one tab or two.

No test uses a pen, listens to the sound, or tries Windows's own contrast themes.

## The code

    stet prove --thorough             # proves the claims
    stet test --thorough --scripts    # runs the tests, most of which need Chromium
    stet release                      # writes the site to site/dist

| Where | What it has |
|-|-|
| site/src/app.stet | It lays out the page, with site/style.css. |
| site/src/rules/ | These are the rules, with no vars or views. Start at march.stet, march_laws.stet and show.stet. The puzzles are in levels.stet, a tooth's moves in stops.stet, and the timeline's end and measures in timeline.stet. The solver's proof is in lag_laws.stet and solver_laws.stet. |
| site/src/state/ | This is what changes during play. game.stet has the open puzzle and its pauses, clock.stet the playhead, viewport.stet the zoom, dragging.stet a pointer's gestures, and preview.stet what's previewed. The buttons and keys call controls.stet and commands.stet. |
| site/src/views/ | These draw the map, the timeline and the panels. A view's style sheet is beside it. |
| site/src/art/ | It has the drawings, the map's geometry and the music. |
| site/src/**/*.tests | Each file's tests are beside it. Fingers on the timeline are in state/touch.tests, the page tests share helpers.tests, and the plain board is rules/board.tests. |
| test/ | These Node scripts drive Chromium, for what a page test can't do. contrast.mjs reads the screen's pixels, gliding.mjs flicks the page, and both use support/browser.mjs. |
| saved/, proofs/ | Stet writes these. They record the shape of saved progress, and a proof that was slow to find. |

The page uses Stet's look, icons, dialog, toasts, tooltips, shortcuts and undo. It leaves out
extra/zoomable, as views/town_map.stet and state/viewport.stet explain, and extra/gestures, as
state/dragging.stet does.

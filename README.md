# Parades at the Crossroads

Two or three parades have been booked through the same streets, each at its own tempo. Add a few
pauses, so that they pass through each other like the teeth of combs. There are twelve puzzles.

- **Drag along the timeline,** or press Play. Each crossing has a lane. A tooth is one group's time
  on that crossing, and a red cross is a *tangle*: a beat on which two groups share it.
- **Click a group,** on the map or in the roster, and it marks time in place of its next step.
  Pointing at it first shows who would be held up, and where the teeth would go.
- **Clear every tangle.** The fewest pauses possible win three stars. You may use two more, at a
  star each. A pause can be moved, taken back or undone, and Hint works from the ones you've given.

Press `?` for the keys. Progress stays in the browser. If two tabs have the same puzzle open, it
keeps the best stars of both, and the pauses of whichever changed last.

The page is written in Stet, whose pages are experimental. It has been tried only in Chromium.

    stet run --watch                  # serves it at http://127.0.0.1:8080 (needs Node 22.15)
    stet prove --thorough
    stet test --thorough --scripts    # most page tests need Chromium
    stet release                      # writes the site to site/dist

## The rules

The town has one clock, which counts whole beats. A parade's own beats are every first, second,
third or fourth of those. On each of them, a group goes one square forward, unless it has been told
to pause or the group ahead is in the way. Nobody hurries to catch up.

SPEC.md has a group "mark time for a beat". That's taken to mean one of its own parade's beats, so
a pause lasts longer in a slower parade. Groups in a tangle march on, so that all the later tangles
can be seen too.

## What's proved

These hold for any parades and any pauses, and not only for the twelve puzzles.

- The positions that the page works out are exactly those that the rule above gives.
- Groups keep their order, and never overlap along their route.
- A group moves only on its parade's beats, and then by one square.
- One more pause changes nothing for other parades, for the groups ahead, or on earlier beats. It
  brings nobody forward, and costs nobody more than one square. A group behind is delayed only if
  it has closed right up on the one ahead of it.
- Every square where routes meet is found as a crossing, including where a route crosses itself.
- The list of tangles has every beat on which two groups share a crossing, and nothing else. None
  can come after the end of the timeline, and two groups can't be on the same square of a route
  without being in that list.
- A plan never has more pauses than it's allowed, or the same pause twice.
- The rating gives stars only for no tangles, and three exactly when that took no more than par.
  Recording a result never lowers any puzzle's best.

## What's only tested

- That each puzzle's par really is the fewest pauses, and that hints lead to three stars. A search
  finds those, and is compared with trying every plan on small towns.
- That a route's squares follow its corners, and that the teeth overlap on just the tangled beats.
- All that's drawn, and all the controls. Page tests read back the map, the timeline, the lists
  and the words, and play all twelve puzzles to the end.
- Saving, and leaving out saved pauses that don't fit their puzzle.
- Which notes go with which beat. No test listens to the sound itself.

## The code

| In site/src | What it has |
|-|-|
| rules/ | The rules, with no vars or views. Start at march.stet, march_laws.stet and show.stet. The puzzles are in levels.stet |
| state/ | The open puzzle, the playhead, and what the player can do |
| views/ | The map, the timeline and the panels, with their styles |
| art/ | The drawings, the map's geometry and the music |

It uses Stet's look, icons, dialog, toasts, tooltips, shortcuts and undo. It leaves out
extra/zoomable, since the whole town has to be in sight while the timeline is dragged, and the
roster has a large button for each group where the map is small.

// What the player can do. These are what the buttons, the map and the keys call.
import widgets/toasts
import ../rules/combs { ToothId }
import ../rules/parade { GroupId, Pause }
import ../rules/picking { next_step }
import ../rules/stops { obstacle_past, stops_toward }
import ../rules/timeline { Direction }
import ./clock
import ./dragging
import ./game
import ./preview
import ./refusal
import ./viewport

// The pause that picking a group would add now. A click may not give one past the timeline's end,
// so the rest of the group's track, which goes on to the show's horizon, is left out.
pub fn pause_for(id: GroupId) -> Pause? {
  track = game.show.track_of(id)[..game.timeline.beats()]
  id.pause_on(try next_step(track, clock.beat))
}

pub fn mark_time(id: GroupId) {
  if game.plan.spare() == 0 {
    toasts.show("You have no pauses left. Take one back to try another.")
  } else if pause_for(id) is some(pause) {
    game.add_pause(pause)
  } else {
    toasts.show("That group has no steps left. Go back along the timeline first.")
  }
}

// Moves a tooth one stop, for the keyboard.
pub fn nudge(tooth: ToothId, direction: Direction) {
  clock.stop()
  stops = stops_toward(game.level.town, game.plan, tooth, direction)
  if stops.get(1) is some(next) {
    game.set_plan(next.plan)
    moved = game.tooth(tooth)
    viewport.bring_into_view(moved.from, moved.until)
  } else {
    refusal.show(tooth, obstacle_past(game.level.town, stops[0], tooth, direction))
  }
}

pub fn open_puzzle(index: Int) {
  preview.look_away()
  dragging.cancel_gesture()
  refusal.dismiss()
  clock.rewind()
  viewport.zoom_to(:whole, 0)
  game.open(index)
}

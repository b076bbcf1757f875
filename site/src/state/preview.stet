// What would happen if the player let go of a tooth, or paused the group that's pointed at.
import ../rules/parade { GroupId, Pause }
import ../rules/show { Show }
import ./controls
import ./dragging { Drag }
import ./game
import ./refusal

var hovered: GroupId? = none
var focused: GroupId? = none
var tabbed_to: GroupId? = none

// A click gives a group the focus too, so the focus counts only where Tab put it.
live pointed = if @focused is not none and @focused == @tabbed_to { @focused } else { @hovered }

// Letting go of a tooth that's being dragged, or giving the pause that a click on a group would.
pub type Change = drag(Drag) | pause(Pause)

// What's previewed. A group isn't, once the puzzle is clear or the pauses have run out.
pub live change: Change? = if dragging.drag is some(drag) {
  some(:drag(drag))
} else if game.stars == 0 and game.plan.spare() > 0 and @pointed is some(id) {
  controls.pause_for(id).map(it => Change.pause(it))
} else {
  none
}

pub live dragged_tooth = if @change is some(:drag(drag)) { some(drag.tooth) } else { none }

// The pauses and the show after that change, or the present ones if there's none.
pub live pauses = match @change {
  some(:drag(drag)) => drag.landing.stop.plan.pauses
  some(:pause(pause)) => game.plan.pauses + [pause]
  none => game.plan.pauses
}

pub live show = if @change is none {
  game.show
} else {
  Show(game.level.town, @pauses, game.plan.allowance)
}

// The tangles that the preview would clear, and those that it would cause.
pub live going = game.show.tangles_not_in(@show)
pub live coming = @show.tangles_not_in(game.show)

pub fn is_pointed_at(id: GroupId) -> Bool { @pointed == id }

// This and the next two take a group's events. A finger can't point without pressing.
pub fn enter(event: PointerEvent, id: GroupId) {
  if event.touch { return }
  refusal.dismiss()
  @hovered = id
}

// A group can march in under a pointer that's at rest, so it takes a move to overrule Tab.
pub fn move(event: PointerEvent, id: GroupId) {
  if event.touch { return }
  @hovered = id
  @tabbed_to = none
}

pub fn leave(event: PointerEvent) {
  if not event.touch { @hovered = none }
}

pub fn note_focus(id: GroupId?) { @focused = id }

// A button hears the end of the Tab that reaches it. With Ctrl, that came from another browser tab.
pub fn release_key(key: KeyEvent) {
  if key.key != "Tab" or key.ctrl { return }
  refusal.dismiss()
  @tabbed_to = @focused
}

pub fn look_away() {
  @hovered = none
  @focused = none
  @tabbed_to = none
}

// What would happen if the player let go of a tooth, or paused the group that's pointed at.
import ../rules/parade { GroupId, Pause }
import ../rules/show { Show }
import ../rules/tangles { missing_from }
import ./controls
import ./dragging
import ./game
import ./refusal

var hovered: GroupId? = none
var focused: GroupId? = none
var tabbed_to: GroupId? = none

// A click gives a group the focus too, so the focus counts only where Tab put it.
live pointed = if @focused is not none and @focused == @tabbed_to { @focused } else { @hovered }

pub data Trial { pause: Pause, show: Show }

// There's nothing to try once the puzzle is clear, or the pauses have run out.
pub live trial = if game.stars == 0 and game.plan.spare() > 0 { try_pointed() } else { none }

// The show that letting go of the tooth would give.
live dragged_show =
  dragging.drag.map(it => Show(game.level.town, it.landing.stop.plan.pauses, game.plan.allowance))

// The show that's previewed, or else the present one.
pub live show = if @dragged_show is some(dragged) {
  dragged
} else if @trial is some(trial) {
  trial.show
} else {
  game.show
}

// The tangles that the preview would clear, and those that it would cause.
pub live going = missing_from(@show.tangles, game.show.tangles)
pub live coming = missing_from(game.show.tangles, @show.tangles)

fn try_pointed() -> Trial? {
  pause = try controls.pause_for(try @pointed)
  Trial { pause, show: Show(game.level.town, game.plan.pauses + [pause], game.plan.allowance) }
}

pub fn is_pointed_at(id: GroupId) -> Bool { @pointed == id }

// This and the next two take a group's events. A finger can't point without pressing.
pub fn enter(event: PointerEvent, id: GroupId) {
  if event.touch { return }
  refusal.dismiss()
  @hovered = id
}

// A group can march in under a pointer that's at rest, so it takes a move to overrule Tab.
pub fn move(event: PointerEvent, id: GroupId) {
  if event.touch { return }
  @hovered = id
  @tabbed_to = none
}

pub fn leave(event: PointerEvent) {
  if not event.touch { @hovered = none }
}

pub fn note_focus(id: GroupId?) { @focused = id }

// A button hears the end of the Tab that reaches it. With Ctrl, that came from another browser tab.
pub fn release_key(key: KeyEvent) {
  if key.key != "Tab" or key.ctrl { return }
  refusal.dismiss()
  @tabbed_to = @focused
}

pub fn look_away() {
  @hovered = none
  @focused = none
  @tabbed_to = none
}

// What would happen if the player let go of a tooth, or paused the group that's pointed at.
import ../rules/parade { Pause }
import ../rules/show { Show }
import ../rules/tangles { missing_from }
import ./controls
import ./dragging
import ./game

// This is a parade's number and one of its groups'.
var pointed: (Int, Int)? = none

pub data Trial { pause: Pause, show: Show }

// There's nothing to try once the puzzle is clear, or the pauses have run out.
pub live trial = if game.stars == 0 and game.plan.spare() > 0 { try_pointed() } else { none }

// The show that letting go of the tooth would give.
live dragged_show =
  dragging.drag.map(it => Show(game.level.town, it.landing.stop.plan.pauses, game.plan.allowance))

// The show that's previewed, or else the present one.
pub live show = if @dragged_show is some(dragged) {
  dragged
} else if @trial is some(trial) {
  trial.show
} else {
  game.show
}

// The tangles that the preview would clear, and those that it would cause.
pub live going = missing_from(@show.tangles, game.show.tangles)
pub live coming = missing_from(game.show.tangles, @show.tangles)

fn try_pointed() -> Trial? {
  (parade, group) = try @pointed
  pause = try controls.pause_for(parade, group)
  Trial { pause, show: Show(game.level.town, game.plan.pauses + [pause], game.plan.allowance) }
}

pub fn is_pointed_at(parade: Int, group: Int) -> Bool { @pointed == some((parade, group)) }

pub fn point_at(parade: Int, group: Int) {
  dragging.forget_refusal()
  @pointed = (parade, group)
}

pub fn look_away() { @pointed = none }

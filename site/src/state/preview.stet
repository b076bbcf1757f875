// The group that the player is pointing at, and what a pause for it would do.
import ../rules/parade { Pause }
import ../rules/show { Show }
import ../rules/tangles { missing_from }
import ./controls
import ./game

// This is a parade's number and one of its groups'.
var pointed: (Int, Int)? = none

pub data Trial { pause: Pause, show: Show }

// There's nothing to try once the puzzle is clear, or the pauses have run out.
pub live trial = if game.stars == 0 and game.plan.spare() > 0 { try_pointed() } else { none }

// The tangles that the trial would clear, and those that it would cause.
pub live going = missing_from(@tangles, game.show.tangles)
pub live coming = missing_from(game.show.tangles, @tangles)
live tangles = if @trial is some(trial) { trial.show.tangles } else { game.show.tangles }

fn try_pointed() -> Trial? {
  (parade, group) = try @pointed
  pause = try controls.pause_for(parade, group)
  Trial { pause, show: Show(game.level.town, game.plan.pauses + [pause], game.plan.allowance) }
}

pub fn is_pointed_at(parade: Int, group: Int) -> Bool { @pointed == some((parade, group)) }

pub fn point_at(parade: Int, group: Int) { @pointed = (parade, group) }

pub fn look_away() { @pointed = none }

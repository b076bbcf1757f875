// Why the last tooth that the player tried to move stayed where it was.
import ../rules/combs { ToothId }
import ../rules/stops { Obstacle }
import ./clock
import ./game

pub data Refusal { tooth: ToothId, obstacle: Obstacle }

pub var shown: Refusal? = none

pub fn show(tooth: ToothId, obstacle: Obstacle) { @shown = Refusal { tooth, obstacle } }

// A refusal takes the place of other words, so it's dismissed when the player turns to something
// else: the timeline, a group, a hint or a puzzle. Any of those can leave the state as it was, as
// asking for the same hint again does, so the task below couldn't notice them.
pub fn dismiss() { @shown = none }

task dismiss_on_moving_on {
  restart on game.plan, clock.beat

  dismiss()
}

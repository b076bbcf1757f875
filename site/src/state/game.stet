// The puzzle that's open, and the player's pauses.
import ../rules/levels { levels }
import ../rules/parade { Pause }
import ../rules/plan { Plan }
import ../rules/show { Show }

pub var level_index = 0
pub var plan = Plan(levels[0].allowance())

pub live level = levels[@level_index]
pub live show = Show(@level.town, @plan.pauses, @plan.allowance)
pub live stars = @level.stars(@plan.pauses.size, @show.tangles.size)

pub fn add_pause(pause: Pause) { @plan.add(pause) }

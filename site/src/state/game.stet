// The puzzle that's open, and the player's pauses.
import extra/undo
import ../rules/levels { levels }
import ../rules/moves { Direction, free_beat }
import ../rules/parade { Pause }
import ../rules/plan { Plan }
import ../rules/show { Show }

pub var level_index = 0
pub var plan = Plan(levels[0].allowance())
pub var history = undo.History<Plan>.new()

// How many of the player's changes have cleared a last tangle.
pub var triumphs = 0

pub live level = levels[@level_index]
pub live show = Show(@level.town, @plan.pauses, @plan.allowance)
pub live stars = @level.stars(@plan.pauses.size, @show.tangles.size)

// Every change to the plan goes through here, and is one step for Undo.
fn change_plan(change: fn(edit Plan)) {
  was_tangled = @stars == 0
  @history.change(edit @plan, change)
  if was_tangled and @stars > 0 { @triumphs += 1 }
}

pub fn add_pause(pause: Pause) {
  change_plan(it => { it.add(pause) })
}

pub fn remove_pause(index: Int) { change_plan(it => it.remove(index)) }

pub fn clear_pauses() { change_plan(it => it = Plan(it.allowance)) }

pub fn shifted_beat(pause: Pause, direction: Direction) -> Int? {
  free_beat(@level.town.parades[pause.parade], @plan.pauses, pause, direction, @show.last_beat)
}

pub fn shift_pause(index: Int, direction: Direction) {
  beat = shifted_beat(@plan.pauses[index], direction) else return
  change_plan(it => { it.move(index, beat) })
}

pub fn undo_change() { @history.undo(edit @plan) }

pub fn redo_change() { @history.redo(edit @plan) }

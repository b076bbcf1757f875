// The puzzle that's open, and the player's pauses.
import storage
import extra/undo
import ../rules/combs { Tooth, ToothId, comb_at }
import ../rules/level { Level, Stars }
import ../rules/levels { levels }
import ../rules/parade { Pause }
import ../rules/plan { Plan, free_beat }
import ../rules/progress { Progress }
import ../rules/show { Show }
import ../rules/timeline { Direction, Timeline, timeline_end }

live saved = storage.slot("parades", Progress {}, on.outside_change: catch_up())

pub var level_index = levels.find_where(it => it.name == @saved.value.open_puzzle) else 0
pub var plan = saved_plan(levels[@level_index])
pub var history = undo.History<Plan>.new()

// How many of the player's changes have cleared a last tangle.
pub var triumphs = 0

pub live level = levels[@level_index]
pub live show = Show(@level.town, @plan.pauses, @plan.allowance)
pub live stars = @level.stars(@plan.pauses.size, @show.tangles.size)
pub live timeline = Timeline { last_beat: timeline_end(@level.town, @plan.pauses) }

// Whatever the player does, the plan is one for this puzzle, so a reload would keep all of it.
tested claim @level.plan_of(@plan.pauses) == @plan

// Whichever tab changed them, the pauses that are shown are the ones that are saved. So the next
// change builds on those, and can't erase any that the player hasn't seen.
tested claim @plan == saved_plan(@level)

fn saved_plan(puzzle: Level) -> Plan { puzzle.plan_of(@saved.value.record_of(puzzle.name).pauses) }

pub fn tooth(id: ToothId) -> Tooth { comb_at(@level.town, @show, id.spot)[id.group] }

pub fn best_stars(puzzle: Level) -> Stars { @saved.value.record_of(puzzle.name).stars }

// Undo starts afresh, since its plans are for the puzzle that was open.
pub fn open(index: Int) {
  if index == @level_index { return }
  @level_index = index
  @plan = saved_plan(levels[index])
  @history.clear()
  @saved.change(it => it.open_puzzle = levels[index].name)
}

// If another tab has changed this puzzle, Undo starts afresh, or it would erase that tab's work.
fn catch_up() {
  latest = saved_plan(@level)
  if latest == @plan { return }
  @plan = latest
  @history.clear()
}

// Every change to the plan goes through here. A tab that was frozen may not have heard of another
// tab's change, and then it only catches up, since the player was looking at pauses that have gone.
fn change_and_save(change: fn()) {
  shown = copy @plan
  @saved.read_again()  // This calls `catch_up` if there's anything new.
  if @plan != shown { return }

  was_tangled = @stars == 0
  change()
  if @plan == shown { return }
  if was_tangled and @stars > 0 { @triumphs += 1 }
  (name, pauses, won) = (@level.name, @plan.pauses, @stars)
  @saved.change(it => it.note(name, pauses, won))
}

// Each change is one step for Undo.
fn change_plan(change: fn(edit Plan)) { change_and_save(() => @history.change(edit @plan, change)) }

pub fn add_pause(pause: Pause) {
  change_plan(it => { it.add(pause) })
}

pub fn remove_pause(index: Int) { change_plan(it => it.remove(index)) }

pub fn set_plan(wanted: Plan) { change_plan(it => it = wanted) }

pub fn clear_pauses() { change_plan(it => it = Plan(it.allowance)) }

pub fn shifted_beat(pause: Pause, direction: Direction) -> Int? {
  free_beat(@level.town.parades[pause.parade], @plan.pauses, pause, direction, @timeline.last_beat)
}

pub fn shift_pause(index: Int, direction: Direction) {
  beat = shifted_beat(@plan.pauses[index], direction) else return
  change_plan(it => { it.move(index, beat) })
}

pub fn undo_change() {
  change_and_save(() => { @history.undo(edit @plan) })
}

pub fn redo_change() {
  change_and_save(() => { @history.redo(edit @plan) })
}

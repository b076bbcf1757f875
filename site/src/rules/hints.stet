// Suggests one change that brings a plan nearer to three stars.
import ./level { Level }
import ./parade { Pause }
import ./solver { solve }

// `take_back` has the pause's place in the plan.
pub type Hint = give(Pause) | take_back(Int)

// There's no hint for a plan that already has three stars.
pub fn hint_for(level: Level, pauses: [Pause]) -> Hint? {
  if finish(level, pauses) is some(added) { return :give(try added.first()) }

  // If one pause alone is at fault, that's the one to name. Otherwise, work back from the latest.
  for index in reverse 0..pauses.size {
    if finish(level, pauses[..index] + pauses[index + 1..]) is not none { return :take_back(index) }
  }

  :take_back(pauses.size - 1)
}

// Gives the pauses to add for three stars, earliest first.
fn finish(level: Level, pauses: [Pause]) -> List<Pause>? {
  if pauses.size > level.par { return none }
  solve(level.town, pauses, level.par - pauses.size)
}

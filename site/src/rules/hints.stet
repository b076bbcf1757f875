// Suggests one change that brings a plan nearer to three stars.
import ./level { Level }
import ./parade { Pause }
import ./solver { solve }
import ./tangles { clears }

// `take_back` has the pause's place in the plan.
pub type Hint = give(Pause) | take_back(Int)

spec fn wins_three_stars(level: Level, pauses: [Pause]) -> Bool {
  pauses.size <= level.par and clears(level.town, pauses)
}

spec fn can_be_finished(level: Level, pauses: [Pause]) -> Bool {
  any added: List<Pause> { wins_three_stars(level, pauses + added) }
}

pub fn hint_for(level: Level, pauses: [Pause]) -> Hint? {
  claim (result is none) == wins_three_stars(level, pauses)

  // A pause that's suggested is part of a three-star answer that keeps all the player's own.
  claim if result is some(:give(pause)) {
    any added: List<Pause> {
      added.first() == pause and wins_three_stars(level, pauses + added)
    }
  }

  // The player is told to take one back only if there's no such answer.
  claim if result is some(:take_back(index)) {
    not can_be_finished(level, pauses) and (0 <= index < pauses.size or pauses.is_empty())
  }

  if finish(level, pauses) is some(added) { return :give(try added.first()) }

  // If one pause alone is at fault, that's the one to name. Otherwise, work back from the latest.
  for index in reverse 0..pauses.size {
    if finish(level, pauses[..index] + pauses[index + 1..]) is not none { return :take_back(index) }
  }

  :take_back(pauses.size - 1)
}

// Gives the pauses to add for three stars, earliest first.
fn finish(level: Level, pauses: [Pause]) -> List<Pause>? {
  claim if result is some(added) { wins_three_stars(level, pauses + added) }
  claim every rival: List<Pause> {
    if wins_three_stars(level, pauses + rival) {
      result is some(added) and added.size <= rival.size
    }
  }

  if pauses.size > level.par { return none }
  solve(level.town, pauses, level.par - pauses.size)
}

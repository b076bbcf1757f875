// Suggests one change that brings a plan nearer to three stars.
import ./arrivals { arrival_pause }
import ./combs { teeth_of }
import ./level { Level }
import ./parade { Pause }
import ./solver { solve }
import ./tangles { clears }

// `take_back` has the pause's place in the plan.
pub type Hint = give(Pause) | take_back(Int)

spec fn wins_three_stars(level: Level, pauses: [Pause]) -> Bool {
  pauses.size <= level.par and clears(level.town, pauses)
}

spec fn can_be_finished(level: Level, pauses: [Pause]) -> Bool {
  any added: List<Pause> { wins_three_stars(level, pauses + added) }
}

pub fn hint_for(level: Level, pauses: [Pause]) -> Hint? {
  claim (result is none) == wins_three_stars(level, pauses)

  // A pause that's suggested is part of a three-star answer that keeps all the player's own.
  claim if result is some(:give(pause)) {
    any added: List<Pause> {
      added.first() == pause and wins_three_stars(level, pauses + added)
    }
  }

  // The player is told to take one back only if there's no such answer.
  claim if result is some(:take_back(index)) {
    not can_be_finished(level, pauses) and 0 <= index < pauses.size
  }

  if finish(level, pauses) is some(added) {
    answer = finish_from_arrival(level, pauses, try added.first()) else added
    return :give(answer[0])
  }

  // The pause that's named is one of the fewest that have to go.
  for count in 1..=pauses.size {
    if last_to_go(level, pauses, count, pauses.size) is some(index) { return :take_back(index) }
  }

  panic("every puzzle can be cleared at par")
}

// Gives pauses to add for three stars, of which the first is on an arrival. Each try takes a
// search, so it begins with the next arrival of a group that's known to need a pause.
fn finish_from_arrival(level: Level, pauses: [Pause], known: Pause) -> List<Pause>? {
  claim if result is some(added) { added.size > 0 and wins_three_stars(level, pauses + added) }

  arrivals =
    teeth_of(level.town).map(it => arrival_pause(level.town, pauses, level.allowance(), it))
  for pause in arrivals.sorted_by(
    it => (Pause { ..known, beat: it.beat } != it, it.beat < known.beat, it.beat)
  ) {
    if finish(level, pauses + [pause]) is some(rest) { return [pause] + rest }
  }

  none
}

// Looks among the first `among` pauses for `count` without which the plan can be finished, and
// gives the place of the last of them.
fn last_to_go(level: Level, pauses: [Pause], count: Int, among: Size) -> Int? {
  claim if result is some(index) { 0 <= index < among }

  for index in reverse 0..among {
    rest = pauses[..index] + pauses[index + 1..]
    is_enough = if count == 1 {
      finish(level, rest) is not none
    } else {
      last_to_go(level, rest, count - 1, index) is not none
    }

    if is_enough { return index }
  }

  none
}

// Gives the pauses to add for three stars, earliest first.
fn finish(level: Level, pauses: [Pause]) -> List<Pause>? {
  claim if result is some(added) { wins_three_stars(level, pauses + added) }
  claim every rival: List<Pause> {
    if wins_three_stars(level, pauses + rival) {
      result is some(added) and added.size <= rival.size
    }
  }

  if pauses.size > level.par { return none }
  solve(level.town, pauses, level.par - pauses.size)
}

// Whether a group is marching or standing still, which the map shows with a bubble.
import ./parade { Parade, Pause }
import ./picking { next_step }

pub type Stance = marching | marking_time(pauses: Int) | held_up

// Says whether a group misses any steps from `beat` until it next moves, and why.
pub fn stance_of(parade: Parade, track: [Int], own_pauses: [Pause], beat: Size) -> Stance {
  until = next_step(track, beat) else track.size
  pauses = own_pauses.count(it => beat <= it.beat < until)
  if pauses > 0 { return :marking_time(pauses) }
  for coming in beat..until {
    if parade.steps_on(coming) and track[coming] == track[coming - 1] { return :held_up }
  }

  :marching
}

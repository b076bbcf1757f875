// What it means to pick a group while looking at some beat.
import ./march { head_at, is_track }
import ./parade { Parade, Pause }

// Gives the first beat after `beat` on which a group moves. A pause goes there, so that it always
// costs the group a step, and picking the group again adds a second pause after the first.
pub fn next_step(track: [Int], beat: Size) -> Int? {
  claim if result is some(step) { beat < step < track.size and track[step] != track[step - 1] }
  claim every earlier in beat + 1..(result else track.size) { track[earlier] == track[earlier - 1] }

  for step in beat + 1..track.size {
    if track[step] != track[step - 1] { return step }
  }

  none
}

// So picking a group gives a new pause, on one of its parade's beats, which does cost it a step.
pub proof fn picking_is_never_wasted(
  parade: Parade,
  pauses: [Pause],
  track: List<Int>,
  beat: Size,
  pause: Pause,
) {
  require track.size <= Size.max_items()
    and is_track(track, parade, pause.parade, pauses, pause.group)
  require next_step(track, beat) == pause.beat
  claim pause.beat % parade.tempo == 0 and not pauses.has(pause)
  claim head_at(parade, pause.parade, pauses + [pause], pause.group, pause.beat)
    == track[pause.beat] - 1
}

// Lists the groups of a parade whose tracks differ between two shows.
pub fn delayed_groups(before: [List<Int>], after: [List<Int>]) -> List<Int> {
  claim every group: Int {
    result.has(group) == (0 <= group < before.size and before[group] != after[group])
  }

  List.filled_by(before.size, group => group).filter(group => before[group] != after[group])
}

pub type Stance = marching | marking_time(pauses: Int) | held_up

// Says whether a group misses any steps from `beat` until it next moves, and why.
pub fn stance_of(parade: Parade, track: [Int], own_pauses: [Pause], beat: Size) -> Stance {
  until = next_step(track, beat) else track.size
  pauses = own_pauses.count(it => beat <= it.beat < until)
  if pauses > 0 { return :marking_time(pauses) }
  for coming in beat..until {
    if parade.steps_on(coming) and track[coming] == track[coming - 1] { return :held_up }
  }

  :marching
}

pub type Direction = earlier | later

// Gives the nearest of the parade's beats that a pause can move to, past its group's other pauses.
pub fn free_beat(
  parade: Parade,
  pauses: [Pause],
  pause: Pause,
  direction: Direction,
  last_beat: Int,
) -> Int? {
  claim if result is some(beat) {
    0 < beat <= last_beat and not pauses.has(Pause { ..pause, beat })
  }

  // The pause stays on its parade's beats, and goes the way that was asked.
  claim if result is some(beat) {
    (beat - pause.beat) % parade.tempo == 0
      and if direction == :later { beat > pause.beat } else { beat < pause.beat }
  }

  // It goes no further than it must, and is refused only if there's no free beat that way.
  claim if 0 < pause.beat <= last_beat {
    every free in 1..=last_beat {
      if (free - pause.beat) % parade.tempo == 0 and not pauses.has(Pause { ..pause, beat: free }) {
        match direction {
          :later => free <= pause.beat or (result is some(beat) and beat <= free)
          :earlier => free >= pause.beat or (result is some(beat) and beat >= free)
        }
      }
    }
  }

  stride = if direction == :later { Int(parade.tempo) } else { -Int(parade.tempo) }
  var beat = pause.beat + stride
  while pauses.has(Pause { ..pause, beat }) { beat += stride }
  if 0 < beat <= last_beat { beat } else { none }
}

// What it means to pick a group while looking at some beat.
import ./march { head_at, is_track }
import ./parade { Parade, Pause }

// Gives the first beat after `beat` on which a group moves. A pause goes there, so that it always
// costs the group a step, and picking the group again adds a second pause after the first.
pub fn next_step(track: [Int], beat: Size) -> Int? {
  claim if result is some(step) { beat < step < track.size and track[step] != track[step - 1] }
  claim every earlier in beat + 1..(result else track.size) { track[earlier] == track[earlier - 1] }

  for step in beat + 1..track.size {
    if track[step] != track[step - 1] { return step }
  }

  none
}

// So picking a group gives a new pause, on one of its parade's beats, which does cost it a step.
pub proof fn picking_is_never_wasted(
  parade: Parade,
  pauses: [Pause],
  track: List<Int>,
  beat: Size,
  pause: Pause,
) {
  require track.size <= Size.max_items()
    and is_track(track, parade, pause.parade, pauses, pause.group)
  require next_step(track, beat) == pause.beat
  claim pause.beat % parade.tempo == 0 and not pauses.has(pause)
  claim head_at(parade, pause.parade, pauses + [pause], pause.group, pause.beat)
    == track[pause.beat] - 1
}

// Lists the groups of a parade whose tracks differ between two shows.
pub fn delayed_groups(before: [List<Int>], after: [List<Int>]) -> List<Int> {
  claim every group: Int {
    result.has(group) == (0 <= group < before.size and before[group] != after[group])
  }

  List.filled_by(before.size, group => group).filter(group => before[group] != after[group])
}

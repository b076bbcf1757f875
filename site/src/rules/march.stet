// Where a parade's groups stand on each beat.
import ./parade { Parade, Pause }

// This is the rule of marching. A group goes one square forward on each of its parade's beats,
// unless it's told to pause or has no room. `number` says which parade this is to the pauses.
pub spec fn head_at(parade: Parade, number: Int, pauses: [Pause], group: Int, beat: Int) -> Int {
  decreases max(group, 0) + max(beat, 0)

  if group < 0 or group >= parade.groups.size { return 0 }
  if beat <= 0 { return parade.groups[group].start }

  before = head_at(parade, number, pauses, group, beat - 1)
  has_room = group == 0
    or before
      < head_at(parade, number, pauses, group - 1, beat) - parade.groups[group - 1].act.length
  is_paused = pauses.any(it => it.parade == number and it.group == group and it.beat == beat)
  if beat % parade.tempo == 0 and has_room and not is_paused { before + 1 } else { before }
}

pub spec fn is_track(
  track: [Int],
  parade: Parade,
  number: Int,
  pauses: [Pause],
  group: Int,
) -> Bool {
  every beat, head in track { head == head_at(parade, number, pauses, group, beat) }
}

// Gives each group's track, which is the position of its head on each beat up to `horizon`.
pub fn march(parade: Parade, number: Int, pauses: [Pause], horizon: Size) -> List<List<Int>> {
  claim result.size == parade.groups.size
  claim every group, track in result {
    track.size == horizon + 1 and is_track(track, parade, number, pauses, group)
  }

  var tracks = List<List<Int>>()
  for group in 0..parade.groups.size {
    invariant every ahead, done in tracks {
      done.size == horizon + 1 and is_track(done, parade, number, pauses, ahead)
    }

    var head = parade.groups[group].start
    var track: List<Int> = [head]
    for beat in 1..=horizon {
      invariant track.size == beat and head == track[beat - 1]
      invariant is_track(track, parade, number, pauses, group)

      has_room = group == 0 or head < tracks[group - 1][beat] - parade.groups[group - 1].act.length
      is_paused = pauses.has(Pause { parade: number, group, beat })
      if parade.steps_on(beat) and has_room and not is_paused { head += 1 }
      track.push(head)
    }

    tracks.push(track)
  }

  tracks
}

// Where the timeline ends. A show is worked out further, to a horizon with room for any pauses.
import ./parade { Pause }
import ./show { Show }
import ./tangles { Tangle, group_on, is_tangle }
import ./town { Town, stands_on }

const empty_beats = 2

// Whether anyone is on a crossing, so that a tooth covers the beat.
spec fn is_busy(town: Town, pauses: [Pause], beat: Int) -> Bool {
  any crossing in town.crossings {
    any group: Int {
      stands_on(town, pauses, crossing.first, group, beat)
        or stands_on(town, pauses, crossing.second, group, beat)
    }
  }
}

// Gives the end of a timeline that has no pauses.
pub fn booked_end(town: Town) -> Size {
  claim result >= 2 and (result == 2 or is_busy(town, [], result - 2))
  claim every beat: Int { beat <= result - 2 or not is_busy(town, [], beat) }

  last_busy_beat(town, []) + empty_beats
}

// The timeline ends as booked, unless that would cut something off.
pub fn timeline_end(town: Town, pauses: [Pause]) -> Size {
  claim result >= booked_end(town)
  claim result == booked_end(town)
    or is_busy(town, pauses, result)
    or pauses.any(it => it.beat == result)

  // No tooth, tangle or pause is ever out of the player's reach.
  claim every beat: Int { beat <= result or not is_busy(town, pauses, beat) }
  claim every tangle: Tangle { tangle.beat <= result or not is_tangle(town, pauses, tangle) }
  claim every pause in pauses { pause.beat <= result }

  var end = max(booked_end(town), last_busy_beat(town, pauses))
  for pause in pauses { end = max(end, pause.beat) }
  end
}

// Gives the latest beat that any tooth covers, or 0 if there are no teeth.
fn last_busy_beat(town: Town, pauses: [Pause]) -> Size {
  claim result == 0 or is_busy(town, pauses, result)
  claim every beat: Int { beat <= result or not is_busy(town, pauses, beat) }

  show = Show(town, pauses, pauses.size)
  for beat in reverse 0..show.horizon + 1 {
    for crossing in town.crossings {
      first = group_on(town, pauses, show.tracks, show.horizon, crossing.first, beat)
      second = group_on(town, pauses, show.tracks, show.horizon, crossing.second, beat)
      if first is not none or second is not none { return beat }
    }
  }

  0
}

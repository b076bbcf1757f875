// Where the timeline ends, and where its beats go along the track that it's drawn on.
import ./parade { Pause }
import ./show { Show }
import ./tangles { Tangle, group_on, is_tangle }
import ./town { Town, stands_on }

// A show is worked out further than `last_beat`, to its horizon, but the player can't go there.
// The beats share the track equally. Wherever a method takes a `track`, that's its width in pixels.
pub data Timeline { last_beat: Size }

pub fn Timeline.beats(self) -> Int { @last_beat + 1 }

// How much of the track some beats take up.
pub fn Timeline.percent_of(self, beats: Int) -> F64 { F64(beats) * 100.0 / F64(@beats()) }

// A preview doesn't stretch the timeline, since that would move it under the pointer. So what it
// shows is cut off at the end.
pub fn Timeline.cut_off(self, beat: Int) -> Int { min(beat, @beats()) }

// This and `width_of` place some beats in percent, cut off at the end.
pub fn Timeline.left_of(self, beat: Int) -> F64 { @percent_of(@cut_off(beat)) }

pub fn Timeline.width_of(self, from: Int, until: Int) -> F64 {
  @percent_of(@cut_off(until) - @cut_off(from))
}

// The pixel that a beat starts on.
pub fn Timeline.x_of(self, beat: Int, track: Int) -> Int { beat * track / @beats() }

// The pixel in the middle of a beat, or the track's end for one that's cut off.
pub fn Timeline.middle_of(self, beat: Int, track: Int) -> Int {
  (@x_of(@cut_off(beat), track) + @x_of(@cut_off(beat + 1), track)) / 2
}

// The first beat that's wholly to the right of a pixel.
pub fn Timeline.first_beat_from(self, x: Int, track: Int) -> Int { (x * @beats()).ceil_div(track) }

// This and `pixels_in` keep their fractions, since a pointer may be anywhere within a beat.
pub fn Timeline.beats_in(self, pixels: F64, track: F64) -> F64 { pixels / @beat_width(track) }

pub fn Timeline.pixels_in(self, beats: F64, track: F64) -> F64 { beats * @beat_width(track) }

fn Timeline.beat_width(self, track: F64) -> F64 { track / F64(@beats()) }

// The beat that's so many beats along the track, or the nearest if that's off either end.
pub fn Timeline.beat_at(self, beats: F64) -> Int { beats.floor().to_int_clamped(0, @last_beat) }

pub type Direction = earlier | later

const empty_beats = 2

// Whether anyone is on a crossing, so that a tooth covers the beat.
spec fn is_busy(town: Town, pauses: [Pause], beat: Int) -> Bool {
  any crossing in town.crossings {
    any group: Int {
      stands_on(town, pauses, crossing.first, group, beat)
        or stands_on(town, pauses, crossing.second, group, beat)
    }
  }
}

// Gives the end of a timeline that has no pauses.
pub fn booked_end(town: Town) -> Size {
  claim result >= 2 and (result == 2 or is_busy(town, [], result - 2))
  claim every beat: Int { beat <= result - 2 or not is_busy(town, [], beat) }

  last_busy_beat(town, []) + empty_beats
}

// The timeline ends as booked, unless that would cut something off.
pub fn timeline_end(town: Town, pauses: [Pause]) -> Size {
  claim result >= booked_end(town)
  claim result == booked_end(town)
    or is_busy(town, pauses, result)
    or pauses.any(it => it.beat == result)

  // No tooth, tangle or pause is ever out of the player's reach.
  claim every beat: Int { beat <= result or not is_busy(town, pauses, beat) }
  claim every tangle: Tangle { tangle.beat <= result or not is_tangle(town, pauses, tangle) }
  claim every pause in pauses { pause.beat <= result }

  var end = max(booked_end(town), last_busy_beat(town, pauses))
  for pause in pauses { end = max(end, pause.beat) }
  end
}

// Gives the latest beat that any tooth covers, or 0 if there are no teeth.
fn last_busy_beat(town: Town, pauses: [Pause]) -> Size {
  claim result == 0 or is_busy(town, pauses, result)
  claim every beat: Int { beat <= result or not is_busy(town, pauses, beat) }

  show = Show(town, pauses, pauses.size)
  for beat in reverse 0..show.horizon + 1 {
    for crossing in town.crossings {
      first = group_on(town, pauses, show.tracks, show.horizon, crossing.first, beat)
      second = group_on(town, pauses, show.tracks, show.horizon, crossing.second, beat)
      if first is not none or second is not none { return beat }
    }
  }

  0
}

// The whole day's marching for one set of pauses, and the tangles in it.
import ./march { march }
import ./parade { Pause }
import ./tangles { Tangle, are_in_order, are_tracks, find_tangles, is_tangle }
import ./town { Town, stays_clear }

// `tracks[parade][group][beat]` is the position of a group's head.
pub type Show {
  pub readonly last_beat: Size,
  pub readonly tracks: List<List<List<Int>>>,
  pub readonly tangles: List<Tangle>,
}
  claim are_in_order(@tangles)
  claim every tangle in @tangles { 0 <= tangle.beat <= @last_beat }

// The show lasts as long for any number of pauses up to `most_pauses`, so that the timeline holds
// still.
pub fn Show.new(town: Town, pauses: [Pause], most_pauses: Size) -> Show {
  require pauses.size <= most_pauses
  claim result.tracks.size == town.parades.size
    and are_tracks(result.tracks, town, pauses, result.last_beat)

  // This covers every beat, and not just those on the timeline.
  claim every tangle: Tangle {
    result.tangles.has(tangle) == is_tangle(town, pauses, tangle)
  }

  last_beat = town.last_beat(most_pauses)
  var tracks = List<List<List<Int>>>()
  for number, parade in town.parades { tracks.push(march(parade, number, pauses, last_beat)) }

  tangles = find_tangles(town, pauses, tracks, last_beat)
  prove every tangle: Tangle {
    tangle.beat <= last_beat or not is_tangle(town, pauses, tangle)
  } by {
    if 0 <= tangle.crossing < town.crossings.size and tangle.beat > last_beat {
      stays_clear(
        town,
        pauses,
        town.crossings[tangle.crossing].first,
        most_pauses,
        last_beat,
        tangle.first,
        tangle.beat,
      )
    }
  }

  Show { last_beat, tracks, tangles }
}

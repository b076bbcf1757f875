// The whole day's marching for one set of pauses, and the tangles in it.
import ./march { march }
import ./parade { GroupId, Pause }
import ./tangles { Tangle, are_in_order, are_tracks, find_tangles, is_tangle }
import ./town { Town, empties, is_empty_after }

// `tracks[parade][group][beat]` is the position of a group's head, on each beat up to `horizon`.
pub type Show {
  pub readonly horizon: Size,
  pub readonly tracks: List<List<List<Int>>>,
  pub readonly tangles: List<Tangle>,
}
  claim are_in_order(@tangles)
  claim every tangle in @tangles { 0 <= tangle.beat <= @horizon }
  claim every of_parade in @tracks {
    every track in of_parade { track.size == @horizon + 1 and never_goes_back(track) }
  }

pub spec fn never_goes_back(track: [Int]) -> Bool {
  every beat in 1..track.size { track[beat - 1] <= track[beat] }
}

// The show lasts as long for any number of pauses up to `most_pauses`, so that two shows can be
// compared beat by beat.
pub fn Show.new(town: Town, pauses: [Pause], most_pauses: Size) -> Show {
  require pauses.size <= most_pauses
  claim result.horizon == town.horizon(most_pauses)
  claim result.tracks.size == town.parades.size
    and are_tracks(result.tracks, town, pauses, result.horizon)

  // Nobody is on a crossing once the show is over.
  claim every crossing in town.crossings {
    is_empty_after(town, pauses, crossing.first, result.horizon)
      and is_empty_after(town, pauses, crossing.second, result.horizon)
  }

  // This covers every beat, and not just those in the show.
  claim every tangle: Tangle {
    result.tangles.has(tangle) == is_tangle(town, pauses, tangle)
  }

  horizon = town.horizon(most_pauses)
  var tracks = List<List<List<Int>>>()
  for number, parade in town.parades { tracks.push(march(parade, number, pauses, horizon)) }

  tangles = find_tangles(town, pauses, tracks, horizon)

  // The show leaves room for every pause, at both sides of each crossing.
  prove every crossing in town.crossings {
    is_empty_after(town, pauses, crossing.first, horizon)
      and is_empty_after(town, pauses, crossing.second, horizon)
  } by {
    empties(town, pauses, crossing.first, most_pauses, horizon)
    empties(town, pauses, crossing.second, most_pauses, horizon)
  }

  Show { horizon, tracks, tangles }
}

pub fn Show.track_of(self, id: GroupId) -> [Int] { @tracks[id.parade][id.group] }

// Lists this show's tangles whose crossing is clear on that beat in another. A tangle that only has
// different groups there is still the same one.
pub fn Show.tangles_not_in(self, other: Show) -> List<Tangle> {
  @tangles.filter(
    tangle => not other.tangles.any(it => it.crossing == tangle.crossing and it.beat == tangle.beat)
  )
}

// Finds the beats on which two groups share a crossing.
import ./march { is_track }
import ./march_laws { stays_behind }
import ./parade { GroupId, Pause }
import ./streets { Crossing, Spot, is_on_route }
import ./town { Town, stands_on }

// Two groups on one crossing, given by their places in its first and second spots' parades.
pub data Tangle { crossing: Int, beat: Int, first: Int, second: Int }

pub fn Tangle.group_ids(self, town: Town) -> (GroupId, GroupId) {
  crossing = town.crossings[@crossing]
  first = GroupId { parade: crossing.first.parade, group: @first }
  second = GroupId { parade: crossing.second.parade, group: @second }
  (first, second)
}

pub spec fn is_tangle(town: Town, pauses: [Pause], tangle: Tangle) -> Bool {
  crossing = town.crossings.get(tangle.crossing) else return false
  tangle.beat >= 0
    and stands_on(town, pauses, crossing.first, tangle.first, tangle.beat)
    and stands_on(town, pauses, crossing.second, tangle.second, tangle.beat)
}

pub spec fn clears(town: Town, pauses: [Pause]) -> Bool {
  every tangle: Tangle { not is_tangle(town, pauses, tangle) }
}

pub spec fn are_tracks(
  tracks: [List<List<Int>>],
  town: Town,
  pauses: [Pause],
  horizon: Int,
) -> Bool {
  tracks.size <= town.parades.size and every number, of_parade in tracks {
    of_parade.size == town.parades[number].groups.size and every group, track in of_parade {
      track.size == horizon + 1 and is_track(track, town.parades[number], number, pauses, group)
    }
  }
}

// The tangles go by beat and then by crossing, so none is counted twice.
pub spec fn are_in_order(tangles: [Tangle]) -> Bool {
  every later, b in tangles {
    every a in tangles[..later] { (a.beat, a.crossing) < (b.beat, b.crossing) }
  }
}

pub fn find_tangles(
  town: Town,
  pauses: [Pause],
  tracks: [List<List<Int>>],
  horizon: Size,
) -> List<Tangle> {
  proved require tracks.size == town.parades.size and are_tracks(tracks, town, pauses, horizon)
  claim every tangle: Tangle {
    result.has(tangle) == (is_tangle(town, pauses, tangle) and tangle.beat <= horizon)
  }

  claim are_in_order(result)

  var tangles = List<Tangle>()
  for beat in 0..horizon + 1 {
    for index, crossing in town.crossings {
      invariant every tangle: Tangle {
        tangles.has(tangle)
          == (is_tangle(town, pauses, tangle) and (tangle.beat, tangle.crossing) < (beat, index))
      }

      first = group_on(town, pauses, tracks, horizon, crossing.first, beat) else continue
      second = group_on(town, pauses, tracks, horizon, crossing.second, beat) else continue
      tangles.push(Tangle { crossing: index, beat, first, second })
    }
  }

  tangles
}

// Finds the one group that's on a spot, if any is.
pub fn group_on(
  town: Town,
  pauses: [Pause],
  tracks: [List<List<Int>>],
  horizon: Size,
  spot: Spot,
  beat: Int,
) -> Int? {
  proved require tracks.size == town.parades.size and are_tracks(tracks, town, pauses, horizon)
  proved require is_on_route(town.parades, spot) and 0 <= beat <= horizon
  claim every group: Int {
    stands_on(town, pauses, spot, group, beat) == (result == some(group))
  }

  parade = town.parades[spot.parade]
  for group, track in tracks[spot.parade] {
    if track[beat] - parade.groups[group].act.length < spot.position <= track[beat] {
      prove every behind in group + 1..parade.groups.size {
        not stands_on(town, pauses, spot, behind, beat)
      } by {
        stays_behind(parade, spot.parade, pauses, group, behind, beat)
      }

      return group
    }
  }

  none
}

// No collision is left out: two groups on the same square of the town are always a tangle.
pub proof fn every_collision_is_a_tangle(
  town: Town,
  pauses: [Pause],
  a: Spot,
  first: Int,
  b: Spot,
  second: Int,
  beat: Size,
) {
  require is_on_route(town.parades, a) and stands_on(town, pauses, a, first, beat)
  require is_on_route(town.parades, b) and stands_on(town, pauses, b, second, beat)
  require town.parades[a.parade].route[a.position] == town.parades[b.parade].route[b.position]
  require (a.parade, a.position, first) < (b.parade, b.position, second)
  claim any crossing in 0..town.crossings.size {
    is_tangle(town, pauses, Tangle { crossing, beat, first, second })
  }

  if a == b {
    stays_behind(town.parades[a.parade], a.parade, pauses, first, second, beat)
  } else {
    prove town.crossings.has(Crossing { first: a, second: b })
  }
}

// A parade's comb at a crossing has a tooth for each group, as wide as the time that it spends
// there.
import ./parade { GroupId, Pause }
import ./show { Show, never_goes_back }
import ./streets { Spot }
import ./tangles { Tangle }
import ./town { Town, stands_on }

// The group is on the crossing from beat `from`, and has left by beat `until`.
pub data Tooth { group: Int, from: Int, until: Int }

spec fn has_tooth(comb: [Tooth], group: Int, beat: Int) -> Bool {
  tooth = comb.get(group) else return false
  tooth.from <= beat < tooth.until
}

pub fn comb_at(town: Town, show: Show, spot: Spot) -> List<Tooth> {
  claim result.size == town.parades[spot.parade].groups.size
  claim every group, tooth in result {
    length = town.parades[spot.parade].groups[group].act.length
    tooth.group == group
      and 0 <= tooth.from <= tooth.until <= show.horizon + 1
      and every beat, head in show.tracks[spot.parade][group] {
        (tooth.from <= beat < tooth.until) == (head - length < spot.position <= head)
      }
  }

  groups = town.parades[spot.parade].groups
  List.filled_by(groups.size, group => {
    track = show.tracks[spot.parade][group]
    Tooth {
      group,
      from: beats_short_of(track, spot.position),
      until: beats_short_of(track, spot.position + groups[group].act.length),
    }
  })
}

// Says which tooth is meant, whatever the pauses are. The spot is one of the crossing's two.
pub data ToothId { crossing: Int, spot: Spot, group: Int }

pub fn ToothId.group_id(self) -> GroupId { GroupId { parade: @spot.parade, group: @group } }

pub fn ToothId.pause_on(self, beat: Int) -> Pause { @group_id().pause_on(beat) }

pub fn ToothId.owns(self, pause: Pause) -> Bool { pause.group_id() == @group_id() }

pub fn teeth_of(town: Town) -> List<ToothId> {
  var teeth = List<ToothId>()
  for index, crossing in town.crossings {
    for spot in [crossing.first, crossing.second] {
      for group in 0..town.parades[spot.parade].groups.size {
        teeth.push(ToothId { crossing: index, spot, group })
      }
    }
  }

  teeth
}

// Counts the beats before a head reaches a position.
pub fn beats_short_of(track: [Int], position: Int) -> Int {
  proved require never_goes_back(track)
  claim 0 <= result <= track.size
  claim every beat, head in track { (beat < result) == (head < position) }

  track.count(head => head < position)
}

// At either side of a crossing, a tooth covers just the beats on which its group stands there.
pub proof fn teeth_show_who_is_there(
  town: Town,
  pauses: List<Pause>,
  most_pauses: Size,
  spot: Spot,
  beat: Size,
) {
  require pauses.size <= most_pauses <= Size.max_items()
  require town.crossings.any(it => it.first == spot or it.second == spot)
  claim if Show(town, pauses, most_pauses) returns show {
    if comb_at(town, show, spot) returns comb {
      every group: Int {
        has_tooth(comb, group, beat) == stands_on(town, pauses, spot, group, beat)
      }
    }
  }
}

// Two teeth overlap on just the beats that are marked as tangles.
pub proof fn teeth_overlap_on_tangles(
  town: Town,
  pauses: List<Pause>,
  most_pauses: Size,
  tangle: Tangle,
) {
  require pauses.size <= most_pauses <= Size.max_items()
    and 0 <= tangle.crossing < town.crossings.size

  spec crossing = town.crossings[tangle.crossing]
  claim if Show(town, pauses, most_pauses) returns show {
    if comb_at(town, show, crossing.first) returns upper {
      if comb_at(town, show, crossing.second) returns lower {
        show.tangles.has(tangle)
          == (has_tooth(upper, tangle.first, tangle.beat)
            and has_tooth(lower, tangle.second, tangle.beat))
      }
    }
  }
}

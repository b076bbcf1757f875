// A puzzle's parades and their crossings, and how long they can take to get through.
import ./march { head_at }
import ./march_laws { keeps_going }
import ./parade { Act, GroupId, Parade, Pause }
import ./streets { Crossing, Spot, find_crossings, has_no_repeats, is_crossing }

pub type Town { pub readonly parades: List<Parade>, pub readonly crossings: List<Crossing> }
  claim every crossing: Crossing {
    @crossings.has(crossing) == is_crossing(@parades, crossing.first, crossing.second)
  }
  claim has_no_repeats(@crossings)

pub fn Town.new(take parades: List<Parade>) -> Town {
  claim result.parades == old parades

  crossings = find_crossings(parades)
  Town { parades, crossings }
}

pub fn Town.act_of(self, id: GroupId) -> Act { @parades[id.parade].groups[id.group].act }

// Lists a parade's groups, from the front.
pub fn Town.groups_of(self, parade: Int) -> List<GroupId> {
  List.filled_by(@parades[parade].groups.size, group => GroupId { parade, group })
}

// Whether any part of a group is on a spot of its parade's route.
pub spec fn stands_on(town: Town, pauses: [Pause], spot: Spot, group: Int, beat: Int) -> Bool {
  parade = town.parades.get(spot.parade) else return false
  marcher = parade.groups.get(group) else return false
  head = head_at(parade, spot.parade, pauses, group, beat)
  head - marcher.act.length < spot.position <= head
}

// Gives a beat by which everyone has left the last crossing, wherever the pauses go. The marching
// is worked out this far, but the player sees only as far as the timeline's last beat.
pub fn Town.horizon(self, most_pauses: Size) -> Size {
  claim every crossing in @crossings {
    is_clear_by(self, crossing.first, most_pauses, result)
      and is_clear_by(self, crossing.second, most_pauses, result)
  }

  var last: Size = 0
  for at, crossing in @crossings {
    invariant every done in @crossings[..at] {
      is_clear_by(self, done.first, most_pauses, last)
        and is_clear_by(self, done.second, most_pauses, last)
    }

    last = max(
      last,
      max(
        @clearing_beat(crossing.first, most_pauses),
        @clearing_beat(crossing.second, most_pauses),
      ),
    )
  }

  last
}

fn Town.clearing_beat(self, spot: Spot, most_pauses: Size) -> Size {
  claim is_clear_by(self, spot, most_pauses, result)

  parade = @parades[spot.parade]
  var last: Size = 0
  for group in parade.groups {
    steps = spot.position + group.act.length - group.start + most_pauses
    last = max(last, steps * parade.tempo)
  }

  last
}

// Whether there's time for every group to take its tail past a spot, with steps to spare for
// pauses.
pub spec fn is_clear_by(town: Town, spot: Spot, most_pauses: Int, beat: Int) -> Bool {
  parade = town.parades.get(spot.parade) else return true
  every group in parade.groups {
    group.start + beat / parade.tempo - most_pauses >= spot.position + group.act.length
  }
}

proof fn stays_clear(
  town: Town,
  pauses: [Pause],
  spot: Spot,
  most_pauses: Int,
  horizon: Int,
  group: Int,
  beat: Int,
) {
  require is_clear_by(town, spot, most_pauses, horizon)
  require pauses.size <= most_pauses and 0 <= horizon <= beat
  claim not stands_on(town, pauses, spot, group, beat)

  if 0 <= spot.parade < town.parades.size and 0 <= group < town.parades[spot.parade].groups.size {
    keeps_going(town.parades[spot.parade], spot.parade, pauses, group, beat)
  }
}

pub spec fn is_empty_after(town: Town, pauses: [Pause], spot: Spot, horizon: Int) -> Bool {
  every beat: Int {
    every group: Int {
      beat <= horizon or not stands_on(town, pauses, spot, group, beat)
    }
  }
}

pub proof fn empties(town: Town, pauses: [Pause], spot: Spot, most_pauses: Int, horizon: Int) {
  require is_clear_by(town, spot, most_pauses, horizon)
  require pauses.size <= most_pauses and horizon >= 0
  claim is_empty_after(town, pauses, spot, horizon)

  prove every beat: Int {
    every group: Int {
      beat <= horizon or not stands_on(town, pauses, spot, group, beat)
    }
  } by {
    if beat > horizon {
      stays_clear(town, pauses, spot, most_pauses, horizon, group, beat)
    }
  }
}

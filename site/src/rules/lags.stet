// The solver's short account of marching, which only counts the steps that each group has missed.
// lag_laws.stet proves that it agrees with the rule in march.stet.
import ./parade { Parade, Pause }
import ./streets { Spot }
import ./town { Town }

// How many steps each group has missed, with one parade's groups after another's.
pub type Lags = List<Int>

spec fn groups_before(town: Town, number: Int) -> Int {
  town.parades[..number.clamp(0, town.parades.size)].sum(it => it.groups.size)
}

pub spec fn lag_in(town: Town, lags: [Int], number: Int, group: Int) -> Int {
  lags.get(groups_before(town, number) + group) else 0
}

// The empty squares ahead of a group on beat 0.
pub spec fn gap_ahead(parade: Parade, group: Int) -> Int {
  if group < 1 or group >= parade.groups.size { return 0 }
  parade.groups[group - 1].start - parade.groups[group - 1].act.length - parade.groups[group].start
}

pub fn no_lags(town: Town) -> Lags {
  claim result.size == groups_before(town, town.parades.size) and every lag in result { lag == 0 }

  List.filled(first_slot(town, town.parades.size), 0)
}

pub spec fn is_held_up(town: Town, before: [Int], pause: Pause, after: [Int]) -> Bool {
  opaque

  every number, parade in town.parades {
    every group in 0..parade.groups.size {
      was = lag_in(town, before, number, group)
      lag_in(town, after, number, group)
        == if number != pause.parade or group < pause.group {
          was
        } else if group == pause.group {
          was + 1
        } else {
          max(was, lag_in(town, after, number, group - 1) - gap_ahead(parade, group))
        }
    }
  }
}

// The group misses a step, and so does each one behind it that has used up its gap.
pub fn held_up(town: Town, take lags: Lags, pause: Pause) -> Lags {
  require 0 <= pause.group < town.parades[pause.parade].groups.size
  claim is_held_up(town, old lags, pause, result)

  groups = town.parades[pause.parade].groups
  first = first_slot(town, pause.parade)
  lags[first + pause.group] += 1
  for group in pause.group + 1..groups.size {
    invariant every slot, lag in lags {
      lag
        == if slot < first + pause.group or slot >= first + group {
          (old lags)[slot]
        } else if slot == first + pause.group {
          (old lags)[slot] + 1
        } else {
          max(
            (old lags)[slot],
            lags[slot - 1] - gap_ahead(town.parades[pause.parade], slot - first),
          )
        }
    }

    invariant first + group <= lags.size

    ahead = groups[group - 1]
    gap = ahead.start - ahead.act.length - groups[group].start
    lags[first + group] = max(lags[first + group], lags[first + group - 1] - gap)
  }

  // No other parade's slots are among those that have changed.
  prove every number in 0..town.parades.size {
    number == pause.parade
      or groups_before(town, number) + town.parades[number].groups.size <= first
      or first + groups.size <= groups_before(town, number)
  }

  lags
}

pub spec fn puts_on(town: Town, lags: [Int], spot: Spot, group: Int, beat: Int) -> Bool {
  parade = town.parades.get(spot.parade) else return false
  marcher = parade.groups.get(group) else return false
  head = marcher.start + beat / parade.tempo - lag_in(town, lags, spot.parade, group)
  head - marcher.act.length < spot.position <= head
}

pub spec fn fills(town: Town, lags: [Int], spot: Spot, beat: Int) -> Bool {
  parade = town.parades.get(spot.parade) else return false
  any group in 0..parade.groups.size { puts_on(town, lags, spot, group, beat) }
}

pub spec fn shows_tangle(town: Town, lags: [Int], beat: Int) -> Bool {
  any crossing in town.crossings {
    fills(town, lags, crossing.first, beat) and fills(town, lags, crossing.second, beat)
  }
}

pub fn is_tangled(town: Town, lags: [Int], beat: Int) -> Bool {
  claim result == shows_tangle(town, lags, beat)

  town.crossings.any(
    it => is_taken(town, lags, it.first, beat) and is_taken(town, lags, it.second, beat)
  )
}

fn is_taken(town: Town, lags: [Int], spot: Spot, beat: Int) -> Bool {
  claim result == fills(town, lags, spot, beat)

  parade = town.parades[spot.parade]
  first = first_slot(town, spot.parade)
  for index, group in parade.groups {
    head = group.start + beat / parade.tempo - lags[first + index]
    if head - group.act.length < spot.position <= head { return true }
  }

  false
}

fn first_slot(town: Town, parade: Int) -> Int {
  claim result == groups_before(town, parade)

  town.parades[..parade].sum(it => it.groups.size)
}

// Searches for the fewest pauses that clear every tangle.
//
// It goes through the beats in order, and keeps each way that the parades could be standing
// without having tangled. Those are few, since two plans that have cost each group the same
// number of steps have the same future, and only the cheaper needs to be kept.
import ./lag_laws { Turn, first_turn, is_on_a_step }
import ./lags { Lags, held_up, is_held_up, is_tangled, no_lags }
import ./parade { Pause }
import ./solver_laws {
  is_on_track, search_ends, search_passes_beat, search_passes_parade, search_starts,
  search_takes_pause, search_tries_pause,
}
import ./tangles { clears }
import ./town { Town }

// The cheapest added pauses that lead to each way of standing.
pub type Ways = Map<Lags, List<Pause>>

// Gives the fewest pauses to add to `kept` so that nothing tangles, if that's at most `limit`.
pub fn solve(town: Town, kept: [Pause], limit: Size) -> List<Pause>? {
  claim if result is some(added) {
    added.size <= limit
      and clears(town, kept + added)
      and every pause in added { is_on_a_step(town, pause) }
  }

  // If any pauses at all would do, it finds an answer that's no longer.
  claim every rival: List<Pause> {
    if rival.size <= limit and clears(town, kept + rival) {
      result is some(added) and added.size <= rival.size
    }
  }

  var ways = Ways()
  ways[no_lags(town)] = []
  proof search_starts(town, kept, limit, ways)

  horizon = town.horizon(kept.size + limit)
  for beat in 0..horizon + 1 {
    invariant is_on_track(town, kept, limit, ways, first_turn(town, beat, 0))

    for number, parade in town.parades {
      invariant is_on_track(town, kept, limit, ways, first_turn(town, beat, number))

      if not parade.steps_on(beat) {
        proof search_passes_parade(town, kept, limit, ways, first_turn(town, beat, number))
        continue
      }

      // Going from the back means that no group loses two steps on one beat.
      for group in reverse 0..parade.groups.size {
        invariant is_on_track(town, kept, limit, ways, Turn { beat, parade: number, from: group })

        spec before = ways
        pause = Pause { parade: number, group, beat }
        if kept.has(pause) {
          ways = with_pause(town, ways, pause)
          proof search_takes_pause(town, kept, limit, before, pause, ways)
        } else {
          try_pause(town, edit ways, pause, limit)
          proof search_tries_pause(town, kept, limit, before, pause, ways)
        }
      }

      proof search_passes_parade(town, kept, limit, ways, Turn { beat, parade: number, from: 0 })
    }

    spec unsifted = ways
    ways.retain((lags, _) => not is_tangled(town, lags, beat))
    proof search_passes_beat(town, kept, limit, unsifted, beat, ways)
  }

  proof search_ends(town, kept, limit, ways, horizon)
  ways.values().min_by(added => added.size)
}

// Whether one of the ways is `from` held up by the pause, at no more than `cost`.
spec fn reaches(town: Town, ways: Ways, from: [Int], pause: Pause, cost: Int) -> Bool {
  any lags, added in ways { is_held_up(town, from, pause, lags) and added.size <= cost }
}

spec fn has_as_cheap(ways: Ways, lags: Lags, cost: Int) -> Bool {
  ways.get(lags) is some(added) and added.size <= cost
}

pub spec fn takes_pause(town: Town, before: Ways, pause: Pause, after: Ways) -> Bool {
  every from, earlier in before { reaches(town, after, from, pause, earlier.size) }
    and every lags, added in after {
      any from, earlier in before { is_held_up(town, from, pause, lags) and added == earlier }
    }
}

// Every way has to take a pause that's kept, and doesn't count it.
fn with_pause(town: Town, ways: Ways, pause: Pause) -> Ways {
  claim takes_pause(town, ways, pause, result)

  var after = Ways()
  for lags, added in ways {
    invariant every from, earlier in ways {
      _rest.has(from) or reaches(town, after, from, pause, earlier.size)
    }

    keep_cheaper(edit after, held_up(town, lags, pause), added)
  }

  after
}

spec fn is_branch(
  town: Town,
  before: Ways,
  pause: Pause,
  limit: Int,
  lags: [Int],
  added: [Pause],
) -> Bool {
  any from, earlier in before {
    is_held_up(town, from, pause, lags) and added == earlier + [pause] and earlier.size < limit
  }
}

pub spec fn adds_pause(town: Town, before: Ways, pause: Pause, limit: Int, after: Ways) -> Bool {
  every from, earlier in before {
    has_as_cheap(after, from, earlier.size)
      and (earlier.size >= limit or reaches(town, after, from, pause, earlier.size + 1))
  }
    and every lags, added in after {
      before.get(lags) == added or is_branch(town, before, pause, limit, lags, added)
    }
}

fn try_pause(town: Town, edit ways: Ways, pause: Pause, limit: Size) {
  claim adds_pause(town, old ways, pause, limit, ways)

  var branches = List<(Lags, List<Pause>)>()
  for lags, added in ways {
    invariant every branch in branches { is_branch(town, ways, pause, limit, branch.0, branch.1) }
    invariant every from, earlier in ways {
      _rest.has(from) or earlier.size >= limit or any branch in branches {
        is_held_up(town, from, pause, branch.0) and branch.1.size == earlier.size + 1
      }
    }

    if added.size < limit { branches.push((held_up(town, lags, pause), added + [pause])) }
  }

  spec all = branches
  for at, (lags, added) in take branches {
    invariant every from, earlier in old ways { has_as_cheap(ways, from, earlier.size) }
    invariant every branch in all[..at] { has_as_cheap(ways, branch.0, branch.1.size) }

    keep_cheaper(edit ways, lags, added)
  }
}

fn keep_cheaper(edit ways: Ways, take lags: Lags, take added: List<Pause>) {
  claim has_as_cheap(ways, old lags, (old added).size)
  claim every key, value in old ways { has_as_cheap(ways, key, value.size) }
  claim every key, value in ways {
    (old ways).get(key) == value or (key == old lags and value == old added)
  }

  if ways.get(lags) is some(known) and known.size <= added.size { return }
  ways[lags] = added
}

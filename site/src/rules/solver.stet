// Searches for the fewest pauses that clear every tangle.
//
// It goes through the beats in order, and keeps each way that the parades could be standing
// without having tangled. Those are few, since two plans that have cost each group the same
// number of steps have the same future, and only the cheaper needs to be kept.
import ./lag_laws
import ./lags { Lags, held_up, is_tangled, no_lags }
import ./parade { Pause }
import ./town { Town }

// The cheapest added pauses that lead to each way of standing.
type Ways = Map<Lags, List<Pause>>

// Gives the fewest pauses to add to `kept` so that nothing tangles, if that's at most `limit`.
pub fn solve(town: Town, kept: [Pause], limit: Size) -> List<Pause>? {
  var ways = Ways()
  ways[no_lags(town)] = []
  for beat in 0..=town.last_beat(kept.size + limit) {
    for number, parade in town.parades {
      if not parade.steps_on(beat) { continue }

      // Going from the back means that no group loses two steps on one beat.
      for group in reverse 0..parade.groups.size {
        pause = Pause { parade: number, group, beat }
        if kept.has(pause) {
          ways = with_pause(town, ways, pause)
        } else {
          try_pause(town, edit ways, pause, limit)
        }
      }
    }

    ways.retain((lags, _) => not is_tangled(town, lags, beat))
  }

  ways.values().min_by(added => added.size)
}

// Every way has to take a pause that's kept, and doesn't count it.
fn with_pause(town: Town, ways: Ways, pause: Pause) -> Ways {
  var after = Ways()
  for lags, added in ways { keep_cheaper(edit after, held_up(town, lags, pause), added) }
  after
}

fn try_pause(town: Town, edit ways: Ways, pause: Pause, limit: Size) {
  var branches = List<(Lags, List<Pause>)>()
  for lags, added in ways {
    if added.size < limit { branches.push((held_up(town, lags, pause), added + [pause])) }
  }

  for (lags, added) in take branches { keep_cheaper(edit ways, lags, added) }
}

fn keep_cheaper(edit ways: Ways, take lags: Lags, take added: List<Pause>) {
  if ways.get(lags) is some(known) and known.size <= added.size { return }
  ways[lags] = added
}

// Searches for the fewest pauses that clear every tangle.
//
// It goes through the beats in order, and keeps each way that the parades could be standing
// without having tangled. Those are few, since two plans that have cost each group the same
// number of steps have the same future, and only the cheaper needs to be kept.
import ./parade { Parade, Pause }
import ./streets { Spot }
import ./town { Town }

// How many steps each group has missed, with one parade's groups after another's.
type Lags = List<Int>

// The cheapest added pauses that lead to each way of standing.
type Ways = Map<Lags, List<Pause>>

// Gives the fewest pauses to add to `kept` so that nothing tangles, if that's at most `limit`.
pub fn solve(town: Town, kept: [Pause], limit: Size) -> List<Pause>? {
  var ways = Ways()
  ways[List.filled(first_slot(town, town.parades.size), 0)] = []
  for beat in 0..=town.last_beat(kept.size + limit) {
    for number, parade in town.parades {
      if not parade.steps_on(beat) { continue }

      // Going from the back means that no group loses two steps on one beat.
      for group in reverse 0..parade.groups.size {
        pause = Pause { parade: number, group, beat }
        if kept.has(pause) {
          ways = with_pause(town, ways, pause)
        } else {
          try_pause(town, edit ways, pause, limit)
        }
      }
    }

    ways.retain((lags, _) => not is_tangled(town, lags, beat))
  }

  ways.values().min_by(added => added.size)
}

// Every way has to take a pause that's kept, and doesn't count it.
fn with_pause(town: Town, ways: Ways, pause: Pause) -> Ways {
  var after = Ways()
  for lags, added in ways { keep_cheaper(edit after, held_up(town, lags, pause), added) }
  after
}

fn try_pause(town: Town, edit ways: Ways, pause: Pause, limit: Size) {
  var branches = List<(Lags, List<Pause>)>()
  for lags, added in ways {
    if added.size < limit { branches.push((held_up(town, lags, pause), added + [pause])) }
  }

  for (lags, added) in take branches { keep_cheaper(edit ways, lags, added) }
}

fn keep_cheaper(edit ways: Ways, take lags: Lags, take added: List<Pause>) {
  if ways.get(lags) is some(known) and known.size <= added.size { return }
  ways[lags] = added
}

// The group misses a step, and so does each one behind it that has used up its gap.
fn held_up(town: Town, take lags: Lags, pause: Pause) -> Lags {
  groups = town.parades[pause.parade].groups
  first = first_slot(town, pause.parade)
  lags[first + pause.group] += 1
  for group in pause.group + 1..groups.size {
    ahead = groups[group - 1]
    gap = ahead.start - ahead.act.length - groups[group].start
    lags[first + group] = max(lags[first + group], lags[first + group - 1] - gap)
  }

  lags
}

fn is_tangled(town: Town, lags: [Int], beat: Int) -> Bool {
  town.crossings.any(
    it => is_taken(town, lags, it.first, beat) and is_taken(town, lags, it.second, beat)
  )
}

fn is_taken(town: Town, lags: [Int], spot: Spot, beat: Int) -> Bool {
  parade = town.parades[spot.parade]
  first = first_slot(town, spot.parade)
  for index, group in parade.groups {
    head = group.start + beat / parade.tempo - lags[first + index]
    if head - group.act.length < spot.position <= head { return true }
  }

  false
}

fn first_slot(town: Town, parade: Int) -> Int { town.parades[..parade].sum(it => it.groups.size) }

import ./parade { Pause }
import ./samples { Lineup, crossroads, pause, pauses_of, town_of }
import ./tangles { Tangle }

test "a pause before the crossing moves a tooth, and a pause on it widens the tooth" {
  town = crossroads()
  spot = town.crossings[0].first
  plans: List<List<Pause>> = [[], [pause(0, 0, 1)], [pause(0, 0, 3)]]
  spans =
    plans.map(pauses => comb_at(town, Show(town, pauses, 1), spot).map(it => (it.from, it.until)))
  expect spans == [[(2, 4), (6, 7)], [(3, 5), (6, 7)], [(2, 5), (6, 7)]]
}

test "teeth overlap on just the beats that are tangles" (
  first: Lineup,
  second: Lineup,
  third: Lineup?,
  picks: List<(u8, u8, u8)>,
) {
  town = town_of(first, second, third)
  pauses = pauses_of(town, picks, 24)
  show = Show(town, pauses, pauses.size)
  var overlaps = List<Tangle>()
  for index, crossing in town.crossings {
    for a in comb_at(town, show, crossing.first) {
      for b in comb_at(town, show, crossing.second) {
        for beat in max(a.from, b.from)..min(a.until, b.until) {
          overlaps.push(Tangle { crossing: index, beat, first: a.group, second: b.group })
        }
      }
    }
  }

  expect overlaps.sorted_by(it => (it.beat, it.crossing)) == show.tangles
}

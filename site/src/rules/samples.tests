// Small towns for the rules' tests.
import ./level { book }
import ./parade { Act, Parade, Pause }
import ./town { Town }

pub fn pause(parade: Int, group: Int, beat: Int) -> Pause { Pause { parade, group, beat } }

// The routes cross at position 6 of each. Left alone, the ducks are there on beats 2 and 3, the
// cake on beat 6, and the slower whale on beats 2 and 3.
pub fn crossroads() -> Town {
  Town([
    book(1, [(0, 6), (9, 6)], [(:ducks, 4), (:cake, 0)]),
    book(2, [(6, 0), (6, 9)], [(:whale, 5)]),
  ])
}

type Small = Int where 0 <= it <= 3

pub data Lineup { tempo: Small, front: (Act, Small), middle: (Act, Small), back: (Act, Small) }

fn Lineup.along(self, corners: [(Int, Int)]) -> Parade {
  var groups = List<(Act, Int)>(), head = 1
  for (act, gap) in [@front, @middle, @back] {
    groups.push((act, head - gap))
    head -= gap + act.length
  }

  book(@tempo + 1, corners, groups)
}

// Builds a town from generated parts. The first two routes cross twice, and the second also crosses
// itself. A third crosses both.
pub fn town_of(first: Lineup, second: Lineup, third: Lineup?) -> Town {
  var parades: List<Parade> = [
    first.along([(0, 2), (8, 2)]),
    second.along([(3, 0), (3, 4), (5, 4), (5, 1), (2, 1)]),
  ]
  if third is some(lineup) { parades.push(lineup.along([(7, 1), (7, 3), (4, 3)])) }
  Town(parades)
}

// Makes pauses of generated numbers, for the groups of such a town and the beats before `until`.
pub fn pauses_of(town: Town, picks: [(u8, u8, u8)], until: Int) -> List<Pause> {
  picks.map(
    ((number, group, beat)) => pause(Int(number) % town.parades.size, group % 3, Int(beat) % until)
  )
}

import ./samples { Lineup, crossroads, pause, town_of }
import ./parade { Cell }

fn tangle(beat: Int, first: Int, second: Int) -> Tangle {
  Tangle { crossing: 0, beat, first, second }
}

test "every beat of a tangle is marked" {
  expect Show(crossroads(), [], 2).tangles == [tangle(2, 0, 0), tangle(3, 0, 0)]
}

test "a pause can clear a tangle, and one more can make another" {
  expect Show(crossroads(), [pause(1, 0, 2)], 2).tangles.is_empty()
  expect Show(crossroads(), [pause(1, 0, 2), pause(1, 0, 4)], 2).tangles == [tangle(6, 1, 0)]
}

test "a group that pauses on the crossing goes on blocking it" {
  expect Show(crossroads(), [pause(1, 0, 4), pause(1, 0, 6)], 2).tangles.map(it => it.beat)
    == [2, 3, 6]
}

test "the show lasts until the last tail is clear, even with every pause used" {
  // The cake needs 7 steps of 1 beat, and the whale needs 2 steps of 2 beats.
  expect Show(crossroads(), [], 0).last_beat == 7
  expect Show(crossroads(), [], 5).last_beat == 14
}

// This plays the rules out on a board, a square at a time, and knows nothing of crossings.
fn crowded_beats(town: Town, pauses: [Pause], last_beat: Int) -> List<Int> {
  var heads = town.parades.map(parade => parade.groups.map(group => group.start))
  var crowded = List<Int>()
  for beat in 1..=last_beat {
    var board = Set<Cell>()
    for number, parade in town.parades {
      var taken = Set<Int>()
      for index, group in parade.groups {
        edit head = heads[number][index]
        wants_to_step = beat % parade.tempo == 0 and not pauses.has(pause(number, index, beat))
        if wants_to_step and not taken.has(head + 1) { head += 1 }
        for back in 0..group.act.length {
          taken.add(head - back)
          cell = parade.route.get(head - back) else continue
          if board.has(cell) { crowded.push(beat) }
          board.add(cell)
        }
      }
    }
  }

  crowded
}

test "the tangles are those of a plain model" (
  first: Lineup,
  second: Lineup,
  picks: List<(u8, u8, u8)>,
) {
  town = town_of(first, second)
  pauses = picks.map(((number, group, beat)) => pause(number % 2, group % 3, beat % 24))
  show = Show(town, pauses, pauses.size)
  crowded = crowded_beats(town, pauses, show.last_beat + 20)
  expect show.tangles.map(it => it.beat).filter(beat => beat > 0) == crowded
}

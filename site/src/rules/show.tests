import ./board { clashes_in, play_out }
import ./samples { Lineup, crossroads, pause, pauses_of, town_of }
import ./streets { cell_at }

fn tangle(beat: Int, first: Int, second: Int) -> Tangle {
  Tangle { crossing: 0, beat, first, second }
}

test "every beat of a tangle is marked" {
  expect Show(crossroads(), [], 2).tangles == [tangle(2, 0, 0), tangle(3, 0, 0)]
}

test "a pause can clear a tangle, and one more can make another" {
  expect Show(crossroads(), [pause(1, 0, 2)], 2).tangles.is_empty()
  expect Show(crossroads(), [pause(1, 0, 2), pause(1, 0, 4)], 2).tangles == [tangle(6, 1, 0)]
}

test "one show's tangles can be told from another's" {
  before = Show(crossroads(), [], 2)
  after = Show(crossroads(), [pause(0, 0, 1)], 2)
  expect before.tangles_not_in(after) == [tangle(2, 0, 0)]
  expect after.tangles_not_in(before).is_empty()
}

test "a group that pauses on the crossing goes on blocking it" {
  expect Show(crossroads(), [pause(1, 0, 4), pause(1, 0, 6)], 2).tangles.map(it => it.beat)
    == [2, 3, 6]
}

test "the show lasts until the last tail is clear, even with every pause used" {
  // The cake needs 7 steps of 1 beat, and the whale needs 2 steps of 2 beats.
  expect Show(crossroads(), [], 0).horizon == 7
  expect Show(crossroads(), [], 5).horizon == 14
}

test "the tangles are those of a plain model" (
  first: Lineup,
  second: Lineup,
  third: Lineup?,
  picks: List<(u8, u8, u8)>,
) {
  town = town_of(first, second, third)
  pauses = pauses_of(town, picks, 24)
  show = Show(town, pauses, pauses.size)
  clashes = clashes_in(play_out(town.parades, pauses, show.horizon + 20))
  expect show.tangles.map(
    it => (it.beat, cell_at(town.parades, town.crossings[it.crossing].first), it.first, it.second)
  ) == clashes.map(it => (it.beat, it.cell, it.first.group, it.second.group))
}

import ./board { clashes_in, play_out }
import ./level { town_height, town_width }
import ./parade { Cell }
import ./samples { pause }
import ./show { Show }
import ./solver { solve }
import ./streets { cell_at }

// The solver is proved to find the fewest, so this settles it for each puzzle.
test "par is the fewest pauses that clear each puzzle" {
  set_time_limit(120s)
  level = levels[each(0..levels.size)]
  pauses = solve(level.town, [], level.par) else panic("{level.name} has no answer")
  expect pauses.size == level.par
  expect Show(level.town, pauses, level.allowance()).tangles.is_empty()
  expect level.plan_of(pauses).pauses == pauses
  expect clashes_in(play_out(level.town.parades, pauses, 200)).is_empty()
}

test "every crossing starts with a tangle, so none is only for show" {
  town = levels[each(0..levels.size)].town
  expect Set.of(Show(town, [], 0).tangles.map(it => it.crossing)).size == town.crossings.size
}

test "each puzzle has two or three parades, each at its own tempo" {
  parades = levels[each(0..levels.size)].town.parades
  expect 2 <= parades.size <= 3
  expect Set.of(parades.map(it => it.tempo)).size == parades.size
}

test "no two groups of a puzzle have the same name, and no two puzzles do" {
  acts = levels[each(0..levels.size)].town.parades.flat_map(it => it.groups.map(group => group.act))
  expect Set.of(acts).size == acts.size
  expect Set.of(levels.map(it => it.name)).size == levels.size
}

fn is_on_edge(cell: Cell) -> Bool {
  cell.x == 0 or cell.y == 0 or cell.x == town_width - 1 or cell.y == town_height - 1
}

test "each route runs from edge to edge, and crossings are apart" {
  town = levels[each(0..levels.size)].town
  for parade in town.parades {
    expect is_on_edge(parade.route[0]) and is_on_edge(parade.route[parade.route.size - 1])
    expect parade.route.count(is_on_edge) == 2
  }

  cells = town.crossings.map(it => cell_at(town.parades, it.first))
  for a in cells {
    expect cells.count(b => (a.x - b.x).abs() + (a.y - b.y).abs() < 4) == 1
  }
}

test "each pause over par costs a star, and a tangle costs them all" {
  level = levels[1]
  expect level.par == 2 and level.allowance() == 4
  expect [2, 3, 4, 5].map(pauses => level.stars(pauses, 0)) == [3, 2, 1, 0]
  expect level.stars(2, 1) == 0
}

test "saved pauses that don't fit the puzzle are left out" {
  unfit = [
    pause(2, 0, 2), pause(-1, 0, 2), pause(1, 2, 2), pause(1, 0, 3), pause(1, 0, 0),
    pause(0, 0, 18),
  ]
  fit = [pause(0, 2, 17), pause(0, 2, 17), pause(1, 1, 2), pause(1, 1, 4), pause(1, 1, 6)]
  expect levels[0].plan_of(unfit[..] + fit).pauses == fit[1..4]
}

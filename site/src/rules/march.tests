import ./parade { Group }

// The ducks are right behind the cake, and the whale has one square of room.
fn sample(tempo: Int) -> Parade {
  Parade {
    tempo,
    route: [],
    groups: [
      Group { act: :cake, start: 9 },
      Group { act: :ducks, start: 8 },
      Group { act: :whale, start: 5 },
    ],
  }
}

fn pause(group: Int, beat: Int) -> Pause { Pause { parade: 0, group, beat } }

test "a parade moves only on its own beats" {
  expect march(sample(3), 0, [], 7)[0] == [9, 9, 9, 10, 10, 10, 11, 11]
}

test "a pause holds up the group right behind, and is soaked up by a gap" {
  expect march(sample(1), 0, [pause(0, 2)], 3) == [[9, 10, 10, 11], [8, 9, 9, 10], [5, 6, 7, 8]]
}

test "a second pause reaches the group whose gap has closed" {
  expect march(sample(1), 0, [pause(0, 1), pause(0, 3)], 4)[2] == [5, 6, 7, 7, 8]
}

test "a pause opens a gap ahead of the group, which never closes again" {
  expect march(sample(1), 0, [pause(1, 1)], 3) == [[9, 10, 11, 12], [8, 8, 9, 10], [5, 6, 7, 8]]
}

test "a group that has opened a gap soaks up one pause ahead of it, and not two" {
  own = pause(1, 2)
  expect march(sample(1), 0, [own], 6)[1] == [8, 9, 9, 10, 11, 12, 13]
  expect march(sample(1), 0, [own, pause(0, 4)], 6)[1] == [8, 9, 9, 10, 11, 12, 13]
  expect march(sample(1), 0, [own, pause(0, 4), pause(0, 6)], 6)[1] == [8, 9, 9, 10, 11, 12, 12]
}

test "a pause for another parade, or off the beat, does nothing" {
  plain = march(sample(2), 0, [], 6)
  expect march(sample(2), 0, [Pause { parade: 1, group: 0, beat: 2 }], 6) == plain
  expect march(sample(2), 0, [pause(0, 3)], 6) == plain
}

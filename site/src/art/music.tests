import ../rules/levels { levels }

test "the drums keep the tempos, a group chimes as it enters, and a tangle honks" {
  town = levels[0].town
  show = Show(town, [], 3)
  expect sounds_on(town, show, 1) == [:drum(1)]
  expect sounds_on(town, show, 4) == [:drum(1), :drum(2), :chime(7)]
  expect sounds_on(town, show, 5) == [:drum(1)]
  expect sounds_on(town, show, 8) == [:drum(1), :drum(2), :honk]
}

test "every group of every puzzle has a note in the scale" {
  for number, parade in levels[each(0..levels.size)].town.parades {
    expect 3 * number + parade.groups.size <= scale.size
  }
}

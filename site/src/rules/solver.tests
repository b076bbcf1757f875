import ./samples { Lineup, crossroads, pause, pauses_of, town_of }
import ./show { Show }

test "it finds the one pause that's needed, and none if there are too few" {
  expect solve(crossroads(), [], 3) == [pause(1, 0, 2)]
  expect solve(crossroads(), [], 0) is none
}

test "it works round the pauses that are kept" {
  expect solve(crossroads(), [pause(1, 0, 2)], 3) == []
  expect solve(crossroads(), [pause(1, 0, 2), pause(1, 0, 4)], 3)?.size == 1
}

fn is_clear(town: Town, pauses: [Pause]) -> Bool {
  Show(town, pauses, pauses.size).tangles.is_empty()
}

// A tangle can only be cleared by a pause that comes no later, so this tries each of those.
fn can_clear(town: Town, pauses: [Pause], spare: Int) -> Bool {
  tangle = Show(town, pauses, pauses.size).tangles.first() else return true
  if spare == 0 { return false }
  for number, parade in town.parades {
    for group in 0..parade.groups.size {
      for beat in parade.tempo..=tangle.beat by parade.tempo {
        if can_clear(town, pauses + [pause(number, group, beat)], spare - 1) { return true }
      }
    }
  }

  false
}

test "it agrees with trying every plan" (
  first: Lineup,
  second: Lineup,
  third: Lineup?,
  picks: ((u8, u8, u8), (u8, u8, u8)),
) {
  set_time_limit(120s)
  town = town_of(first, second, third)
  kept = pauses_of(town, [picks.0, picks.1], 8)
  if solve(town, kept, 2) is some(added) {
    expect added.size <= 2 and is_clear(town, kept + added)
    expect added.is_empty() or not can_clear(town, kept, added.size - 1)
  } else {
    expect not can_clear(town, kept, 2)
  }
}

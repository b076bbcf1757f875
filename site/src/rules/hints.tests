import ./levels { levels }
import ./picking { next_step }
import ./samples { pause }
import ./show { Show }
import ./streets { Spot }
import ./timeline { timeline_end }

test "a hint names the pause that's at fault, even if it isn't the latest" {
  expect hint_for(levels[0], []) == :give(pause(1, 1, 8))
  expect hint_for(levels[0], [pause(1, 1, 6)]) is none
  expect hint_for(levels[0], [pause(0, 2, 1), pause(1, 1, 6)]) == :take_back(0)
}

test "from no pauses, every hint is for a step onto a crossing" {
  set_time_limit(120s)
  level = levels[each(0..levels.size)]
  var pauses = List<Pause>()
  for _ in 0..level.par {
    some(:give(wanted)) = hint_for(level, pauses) else panic("a pause should be suggested")
    position = Show(level.town, pauses, level.par).tracks[wanted.parade][wanted.group][wanted.beat]
    spot = Spot { parade: wanted.parade, position }
    expect level.town.crossings.any(it => it.first == spot or it.second == spot)
    pauses.push(wanted)
  }

  expect hint_for(level, pauses) is none
}

// A hint is followed as on the page, by picking its group on the beat before.
test "hints lead to three stars from any plan" (
  pick: u8,
  picks: List<(u8, u8, u8)>,
  is_early: Bool,
) {
  set_time_limit(120s)
  level = levels[Int(pick) % levels.size]
  beats: u8 = if is_early { 13 } else { 106 }  // The longest show ends on beat 105.
  var plan =
    level.plan_of(picks.map(((number, group, beat)) => pause(number % 3, group % 5, beat % beats)))
  for _ in 0..level.allowance() + level.par {
    hint = hint_for(level, plan.pauses) else break
    match hint {
      :take_back(index) => plan.remove(index)
      :give(wanted) => {
        track = Show(level.town, plan.pauses, plan.allowance).tracks[wanted.parade][wanted.group]
        expect next_step(track, wanted.beat - 1) == wanted.beat
        expect wanted.beat <= timeline_end(level.town, plan.pauses)
        expect plan.add(wanted)
      }
    }
  }

  expect level.stars(plan.pauses.size, Show(level.town, plan.pauses, plan.allowance).tangles.size)
    == 3
}

test "a hint doesn't take back a right pause because two wrong ones came before it" {
  wrong = [pause(0, 0, 30), pause(0, 0, 31)]
  right = [pause(0, 3, 1), pause(1, 0, 10)]
  expect hint_for(levels[3], right) is none
  expect hint_for(levels[3], wrong[..] + right) is some(:take_back(0 | 1))
}

// Draws pauses that fit a puzzle, on beats early enough to matter.
fn stray_pause(level: Level, pick: (u8, u8, u8)) -> Pause {
  number = Int(pick.0) % level.town.parades.size
  parade = level.town.parades[number]
  pause(number, Int(pick.1) % parade.groups.size, (Int(pick.2) % 8 + 1) * parade.tempo)
}

// The plan is some of a three-star answer, with stray pauses in among it.
test "hints take back no more pauses than they must, and never ask for one of those again" (
  pick: u8,
  known: u8,
  strays: List<(u8, (u8, u8, u8))>,
) {
  set_time_limit(120s)
  level = levels[Int(pick) % levels.size]
  answer = solve(level.town, [], level.par) else panic("{level.name} has no answer")
  var pauses = List.filled_by(level.par - Int(known) % level.par, index => answer[index])
  right = pauses.size
  for (place, stray) in strays {
    if pauses.size < level.allowance() {
      pauses.insert(Int(place) % (pauses.size + 1), stray_pause(level, stray))
    }
  }

  var plan = level.plan_of(pauses), taken_back = List<Pause>()
  for _ in 0..level.allowance() + level.par {
    match hint_for(level, plan.pauses) else break {
      :take_back(index) => {
        taken_back.push(plan.pauses[index])
        plan.remove(index)
        expect plan.pauses.size >= right
      }
      :give(wanted) => expect not taken_back.has(wanted) and plan.add(wanted)
    }
  }

  expect hint_for(level, plan.pauses) is none
}

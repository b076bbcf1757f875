import ./board { play_out }
import ./combs { teeth_of }
import ./level { Level }
import ./levels { levels }
import ./samples { pause }

fn tooth_at(level: Level, crossing: Int, parade: Int, group: Int) -> ToothId {
  teeth_of(level.town)
      .first_where(it => (it.crossing, it.spot.parade, it.group) == (crossing, parade, group))
    else panic("no such tooth")
}

// The first group of the second parade.
const front = GroupId { parade: 1, group: 0 }

fn drag_cake(pauses: [Pause], distance: Int) -> Landing {
  drag_by(levels[0].town, levels[0].plan_of(pauses), tooth_at(levels[0], 0, 1, 1), distance)
}

test "a tooth snaps to the nearest stop, and a tie goes to fewer changes" {
  expect [0, 1000, 1001, 3000, 3001, 99000].map(it => drag_cake([], it).stop.arrival)
    == [8, 8, 10, 10, 12, 14]

  all = [pause(1, 1, 8), pause(1, 1, 10), pause(1, 1, 12)]
  expect drag_cake([], 6000).stop.plan.pauses == all
  expect [-1000, -1001, -3000, -3001, -99000].map(it => drag_cake(all, it).stop.arrival)
    == [14, 12, 12, 10, 8]
}

test "a pause on the crossing joins the one that's added before it" {
  plan = levels[0].plan_of([pause(1, 1, 10)])
  cake = tooth_at(levels[0], 0, 1, 1)
  expect stops_toward(levels[0].town, plan, cake, :later).map(it => it.arrival) == [8, 12, 14]
  expect stops_toward(levels[0].town, plan, cake, :earlier).map(it => it.arrival) == [8]
}

test "only the last stop each way has an obstacle" {
  expect drag_cake([], 0).obstacle is none and drag_cake([], 4000).obstacle is none
  expect drag_cake([], 6000).obstacle == :no_pauses_left
  expect drag_cake([], -1).obstacle == :no_earlier_pause

  // A gap soaks up the whale's first pause, but not its second.
  expect drag_cake([pause(1, 0, 2)], -1).obstacle == :no_earlier_pause
  expect drag_cake([pause(1, 0, 2), pause(1, 0, 4)], -1).obstacle == :held_up_by(front)
}

test "the group that holds a tooth up is the one that paused, and not one in between" {
  level = levels[7]
  plan = level.plan_of([pause(1, 0, 2), pause(1, 0, 4)])
  expect drag_by(level.town, plan, tooth_at(level, 0, 1, 2), -1).obstacle == :held_up_by(front)
}

fn arrival_on_board(level: Level, pauses: [Pause], tooth: ToothId) -> Int {
  wanted = (tooth.spot.parade, tooth.group, tooth.spot.position)
  play_out(level.town.parades, pauses, 110)
      .find_where(board => board.any(it => (it.parade, it.group, it.position) == wanted))
    else panic("it never arrives")
}

// Every set of pauses that README.md's two kinds of change lead to, whether or not the tooth moves.
fn plans_on_board(level: Level, pauses: List<Pause>, tooth: ToothId) -> List<List<Pause>> {
  var plans: List<List<Pause>> = [pauses]
  var more = pauses, fewer = pauses
  while more.size < level.par + 2 {
    more.push(pause(tooth.spot.parade, tooth.group, arrival_on_board(level, more, tooth)))
    plans.push(more)
  }

  for beat in reverse 0..arrival_on_board(level, pauses, tooth) {
    _ = fewer.remove(fewer.find(pause(tooth.spot.parade, tooth.group, beat)) else continue)
    plans.push(fewer)
  }

  plans
}

// The pauses are mostly for the tooth's group and those ahead, and the drag is in half beats, so
// that there are many hold-ups and ties.
test "a drag lands where it would on a plain board" (
  puzzle: u8,
  pick: u8,
  picks: List<(u8, u8)>,
  halves: i8,
) {
  set_time_limit(120s)
  level = levels[Int(puzzle) % levels.size]
  teeth = teeth_of(level.town)
  tooth = teeth[Int(pick) % teeth.size]
  tempo = level.town.parades[tooth.spot.parade].tempo
  plan = level.plan_of(
    picks[..picks.size % (level.par + 3)].map(
      ((who, step)) => pause(
        if who % 8 == 7 { 0 } else { tooth.spot.parade },
        tooth.group + [0, -1, 0, -2, 1][who % 5],
        (Int(step) % 16 + 1) * tempo,
      )
    )
  )

  for dragged in [Int(halves), Int(halves) % 13, -Int(halves) % 13] {
    aim = 2 * arrival_on_board(level, plan.pauses, tooth) + dragged
    expected = plans_on_board(level, plan.pauses, tooth).min_by(
      it => (
        (2 * arrival_on_board(level, it, tooth) - aim).abs(),
        (it.size - plan.pauses.size).abs(),
      )
    )
    stop = drag_by(level.town, plan, tooth, dragged * parts_per_beat / 2).stop
    expect stop.plan.pauses == expected and level.plan_of(stop.plan.pauses) == stop.plan
    expect stop.arrival == arrival_on_board(level, stop.plan.pauses, tooth)
  }
}

test "no group starts on a crossing, so every tooth has a later stop for each pause" {
  level = levels[each(0..levels.size)]
  for tooth in teeth_of(level.town) {
    expect stops_toward(level.town, level.plan_of([]), tooth, :later).size == level.allowance() + 1
  }
}

import ./board { play_out }
import ./levels { levels }
import ./parade { Parade }
import ./samples { Lineup, pause, pauses_of, town_of }

test "each puzzle's timeline ends two beats after its last tooth" {
  expect levels.map(it => timeline_end(it.town, []))
    == [15, 23, 39, 27, 33, 70, 71, 73, 37, 85, 52, 61]
}

test "the end holds still until a tooth would go past it" {
  // With no pauses, the ducks are on the crossing until beat 13.
  ducks = [pause(0, 2, 1), pause(0, 2, 2), pause(0, 2, 3)]
  expect [1, 2, 3].map(count => timeline_end(levels[0].town, ducks[..count])) == [15, 15, 16]
}

test "the timeline stretches to a pause that moves no tooth" {
  expect [15, 17].map(beat => timeline_end(levels[0].town, [pause(0, 0, beat)])) == [15, 17]
}

// The playhead reads the show's tracks.
test "every puzzle's show is worked out as far as its timeline goes" {
  level = levels[each(0..levels.size)]
  expect booked_end(level.town) <= level.town.horizon(level.allowance())
}

// The last beat on which the plain board has a piece on a square that routes go through twice.
fn last_on_crossing(parades: [Parade], pauses: [Pause]) -> Int {
  squares = parades.flat_map(it => it.route)
  shared = squares.filter(square => squares.count(it => it == square) > 1)
  play_out(parades, pauses, 4 * (30 + pauses.size))
      .find_last_where(board => board.any(it => it.cell is some(cell) and shared.has(cell)))
    else panic("nobody crosses")
}

test "the end is that of a plain model" (
  first: Lineup,
  second: Lineup,
  third: Lineup?,
  picks: List<(u8, u8, u8)>,
) {
  town = town_of(first, second, third)
  pauses = pauses_of(town, picks, 60)
  wanted = [last_on_crossing(town.parades, []) + 2, last_on_crossing(town.parades, pauses)]
  expect (wanted[..] + pauses.map(it => it.beat)).max() == timeline_end(town, pauses)
}

test "beats are placed in percent, and cut off at the end" {
  timeline = Timeline { last_beat: 15 }
  expect [0, 6, 16, 20].map(it => timeline.left_of(it)) == [0.0, 37.5, 100.0, 100.0]
  expect [8, 16, 20].map(until => timeline.width_of(6, until)) == [12.5, 62.5, 62.5]
}

test "beats are turned into pixels and back" {
  timeline = Timeline { last_beat: 15 }
  expect timeline.x_of(6, track: 320) == 120
  expect [6, 15, 20].map(it => timeline.middle_of(it, track: 320)) == [130, 310, 320]
  expect [120, 121].map(it => timeline.first_beat_from(it, track: 320)) == [6, 7]
  expect timeline.beats_in(130.0, track: 320.0) == 6.5
  expect timeline.pixels_in(6.5, track: 320.0) == 130.0
  expect [-0.5, 6.9, 17.0].map(it => timeline.beat_at(it)) == [0, 6, 15]
}

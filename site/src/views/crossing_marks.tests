import test_tabs { BrowserTab, css, open_tab, wait }
import ../helpers { beat_of, choose_puzzle, commentary_of, last_beat_of, scatter_pauses, scrub }
import ../rules/board { Piece, clashes_in, play_out }
import ../rules/level { Level }
import ../rules/levels { levels }
import ../rules/parade { Cell, Pause }
import ../rules/streets { cell_at }

with test_tabs

// A square is 40 units wide, and a collision is drawn a little above its middle.
fn collision_on(cell: Cell) -> Text {
  ".collision[transform='translate({cell.x * 40 + 20} {cell.y * 40 + 16})']"
}

test "the map marks a parade that runs into its own tail" {
  tab = open_tab("/")
  choose_puzzle(tab, 7)
  scrub(tab, 36)
  expect tab.is_visible(css(collision_on(Cell { x: 13, y: 5 })))
  expect commentary_of(tab) == "At A, the castle and the brass band are tangled."
}

test "the map marks both of two crossings that are tangled on one beat" {
  tab = open_tab("/")
  choose_puzzle(tab, 12)
  scrub(tab, 19)
  expect tab.is_visible(css(collision_on(Cell { x: 13, y: 3 })))
  expect tab.is_visible(css(collision_on(Cell { x: 13, y: 7 })))
  expect commentary_of(tab)
    == "At B, the balloon and the brass band are tangled. At D, the whale and the drummers are tangled."

  // The button stops on that beat only once.
  for beat in [20, 34, 35, 7, 11, 15, 19, 20] {
    tab.click("Next tangle")
    expect beat_of(tab) == beat
  }
}

// Selects a piece's figure, if it's drawn on the right square. There's none outside the town.
fn figure_of(level: Level, piece: Piece) -> Text? {
  cell = try piece.cell
  act = level.town.parades[piece.parade].groups[piece.group].act
  place = "translate({cell.x * 40 + 20}.0 {cell.y * 40 + 20}.0)"
  "[data-act={act.name}] > use:nth-of-type({piece.place + 1})[transform^='{place}']"
}

fn expect_map(tab: BrowserTab, level: Level, pauses: [Pause], on_every_beat: Bool) {
  boards = play_out(level.town.parades, pauses, last_beat_of(tab))
  clashes = clashes_in(boards)
  for beat, board in boards {
    marks = clashes.filter(it => it.beat == beat).map(it => collision_on(it.cell))
    if marks.is_empty() and not on_every_beat { continue }
    tab.type("Beat", "{beat}")
    wait(50ms)
    expect tab.count(css(".collision")) == marks.size
    for mark in marks { expect tab.is_visible(css(mark)) }

    figures = board.filter_map(it => figure_of(level, it))
    if not figures.is_empty() { expect tab.count(css(figures.join(", "))) == figures.size }
  }

  var red_signs = List<Text>()
  for index, crossing in level.town.crossings {
    cell = cell_at(level.town.parades, crossing.first)
    letter = ["A", "B", "C", "D"][index]
    expect tab.texts(css(".sign[transform='translate({cell.x * 40 + 60} {cell.y * 40 + 60})']"))
      == [letter]
    if clashes.any(it => it.cell == cell) { red_signs.push(letter) }
  }

  expect tab.texts(css(".sign.tangled")) == red_signs
}

test "every puzzle's map is that of a plain board, at each tangle and on every beat after some pauses" {
  set_time_limit(240s)
  index = each(0..levels.size)
  tab = open_tab("/")
  tab.set_reduced_motion(true)  // The figures then go straight to their squares.
  choose_puzzle(tab, index + 1)
  expect_map(tab, levels[index], [], on_every_beat: false)
  expect_map(tab, levels[index], scatter_pauses(tab, levels[index]), on_every_beat: true)
}

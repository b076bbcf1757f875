// Ways for the page's tests to drive it and read it.
import test_tabs { BrowserTab, css, open_blank_tab, wait }
import ./rules/board { Piece, play_out }
import ./rules/level { Level }
import ./rules/parade { Pause }

// Goes to a beat, and waits for the picture to catch up.
pub fn scrub(tab: BrowserTab, beat: Int) {
  tab.type("Beat", "{beat}")
  wait(1s)
}

// The squares that an act's figures are drawn on, from its head to its tail.
pub fn squares_of(tab: BrowserTab, act: Str, length: Int) -> List<(Int, Int)> {
  List.filled_by(length, place => {
    transform = tab.attribute(css("[data-act={act}] > use:nth-of-type({place + 1})"), "transform")
      else panic("not drawn")
    numbers =
      transform.replace("translate(", "").replace(".0", "").replace(")", "").split(' ').list()
    (square_at(numbers[0]), square_at(numbers[1]))
  })
}

fn square_at(coordinate: Str) -> Int {
  ((coordinate.to_int() else panic("{coordinate} is between squares")) - 20) / 40
}

// The aria-labels of all the elements that match a selector, which have to be siblings.
pub fn labels_of(tab: BrowserTab, selector: Str) -> List<Text> {
  List.filled_by(tab.count(css(selector)), index => {
    tab.attribute(css(":nth-child({index + 1} of {selector})"), "aria-label") else panic("no label")
  })
}

pub fn beat_of(tab: BrowserTab) -> Int { tab.value("Beat").to_int() else panic("not a beat") }

pub fn verdict_of(tab: BrowserTab) -> Text { tab.texts(css(".verdict h2")).join("") }

pub fn tickets_of(tab: BrowserTab) -> List<Text> { tab.texts(css(".ticket .name")) }

// A click leaves the mouse where it is, and if that's over a group, the group is previewed. This
// moves it to the page's title, where there's nothing to preview.
pub fn point_away(tab: BrowserTab) { tab.hover(css("h1")) }

pub fn choose_puzzle(tab: BrowserTab, number: Int) {
  tab.click("Choose a puzzle")
  tab.click(css(".puzzle:nth-child({number})"))
  point_away(tab)
}

pub fn commentary_of(tab: BrowserTab) -> Text { tab.texts(css(".commentary")).join("") }

// Uses up a puzzle's allowance, on groups of every parade and on beats all through the first half
// of the show. It gives the pauses that this should come to on the plain board.
pub fn scatter_pauses(tab: BrowserTab, level: Level) -> List<Pause> {
  parades = level.town.parades
  last_beat = last_beat_of(tab)
  var pauses = List<Pause>()
  for turn in 0..level.par + 2 {
    parade = turn % parades.size
    group = (turn / 2) % parades[parade].groups.size
    now = turn * last_beat / (2 * level.par + 4)
    tab.type("Beat", "{now}")
    tab.click("Pause {parades[parade].groups[group].act.name_in_sentence()}")

    beat = step_after(now, play_out(parades, pauses, last_beat), parade, group)
    pauses.push(Pause { parade, group, beat: beat else panic("no steps left") })
  }

  point_away(tab)
  pauses
}

// The first beat after `now` on which a group moves on the plain board.
pub fn step_after(now: Int, boards: [List<Piece>], parade: Int, group: Int) -> Int? {
  pieces = boards.map(board => board.filter(it => it.parade == parade and it.group == group))
  now + try pieces[now..].find_where(it => it != pieces[now])
}

pub fn last_beat_of(tab: BrowserTab) -> Int {
  tab.attribute("Beat", "max")?.to_int() else panic("the timeline has no end")
}

pub fn beat_width_of(tab: BrowserTab) -> F64 {
  tab.bounding_box(css(".track")).width / F64(last_beat_of(tab) + 1)
}

// The first and last beats that each match is drawn over, as the browser has laid it out.
pub fn spans_of(tab: BrowserTab, selector: Str) -> List<(Int, Int)> {
  if tab.count(css(selector)) == 0 { return [] }
  (track, beat_width) = (tab.bounding_box(css(".track")), beat_width_of(tab))
  tab.bounding_boxes(css(selector)).map(
    box => (
      beat_at(box.x - track.x, beat_width),
      beat_at(box.x + box.width - track.x, beat_width) - 1,
    )
  )
}

fn beat_at(x: F64, beat_width: F64) -> Int {
  beat = (x / beat_width).round()
  expect (x - beat * beat_width).abs() < 1.0
  beat.to_int() else panic("not on the timeline")
}

pub fn span_of(tab: BrowserTab, selector: Str) -> (Int, Int) {
  [span] = spans_of(tab, selector) else panic("{selector} should match once")
  span
}

pub fn tangled_beats(tab: BrowserTab) -> List<Int> {
  spans_of(tab, ".tangle").map(it => it.0).sorted()
}

pub fn lane(letter: Str) -> Text { "[aria-label='Crossing {letter}']" }

pub fn tooth(letter: Str, title: Str, side: Str = "") -> Text {
  "{lane(letter)} .comb{side} > .tooth[aria-label^='{title},']"
}

// Presses the mouse on the middle of a tooth's first beat.
pub fn hold_tooth(tab: BrowserTab, selector: Str) {
  tab.point_at(
    css(selector),
    beat_width_of(tab) / 2.0,
    tab.bounding_box(css(selector)).height / 2.0,
  )
  tab.pointer_down()
}

pub fn pull_to(tab: BrowserTab, beat: Int) {
  tab.point_at(css(".track"), (F64(beat) + 0.5) * beat_width_of(tab), 60.0)
}

pub fn drag_tooth(tab: BrowserTab, selector: Str, beat: Int) {
  hold_tooth(tab, selector)
  pull_to(tab, beat)
  tab.pointer_up()
}

pub fn open_phone(width: Int, height: Int) -> BrowserTab {
  tab = open_blank_tab()
  tab.add_touch_screen()
  tab.resize(width, height)
  tab.visit("/")
  tab
}

pub fn zoom_fully(tab: BrowserTab) {
  while tab.is_enabled("Zoom in") { tab.click("Zoom in") }
}

// Whether all of an element is between the sides of the timeline's frame.
pub fn is_in_view(tab: BrowserTab, selector: Str) -> Bool {
  (frame, box) = (tab.bounding_box(css("#timeline-frame")), tab.bounding_box(css(selector)))
  frame.x <= box.x and box.x + box.width <= frame.x + frame.width
}

// Saves progress as another tab, or an earlier visit, would have. This and `record` spell the JSON
// out, and don't use the game's types, so that tests fail if what players have saved won't open.
pub fn store_progress(
  tab: BrowserTab,
  records: [Text],
  open_puzzle: Str? = none,
  is_heard: Bool = true,
) {
  var fields = List<Text>()
  if open_puzzle is some(name) { fields.push("\"open_puzzle\":\"{name}\"") }
  fields.push("\"records\":\{{records.join(",")}}")
  tab.store(:local, "parades", "\{{fields.join(",")}}", is_heard: is_heard)
}

// What's saved for one puzzle. A field that isn't given is left out.
pub fn record(puzzle: Str, stars: Int? = none, pauses: [Pause] = []) -> Text {
  var fields = List<Text>()
  if stars is some(count) { fields.push("\"stars\":{count}") }
  if not pauses.is_empty() {
    texts = pauses.map(it => "\{\"parade\":{it.parade},\"group\":{it.group},\"beat\":{it.beat}}")
    fields.push("\"pauses\":[{texts.join(",")}]")
  }

  "\"{puzzle}\":\{{fields.join(",")}}"
}

expect record("Opening Day", stars: 3, pauses: [Pause { parade: 1, group: 0, beat: 2 }])
  == `"Opening Day":{"stars":3,"pauses":[{"parade":1,"group":0,"beat":2}]}`

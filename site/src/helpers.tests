// Ways for the page's tests to read it.
import test_tabs { BrowserTab, css, wait }
import ./rules/board { play_out }
import ./rules/level { Level }
import ./rules/parade { Pause }

// Goes to a beat, and waits for the picture to catch up.
pub fn scrub(tab: BrowserTab, beat: Int) {
  tab.type("Beat", "{beat}")
  wait(1s)
}

// The squares that an act's figures are drawn on, from its head to its tail.
pub fn squares_of(tab: BrowserTab, act: Str, length: Int) -> List<(Int, Int)> {
  List.filled_by(length, place => {
    transform = tab.attribute(css("[data-act={act}] > use:nth-of-type({place + 1})"), "transform")
      else panic("not drawn")
    numbers =
      transform.replace("translate(", "").replace(".0", "").replace(")", "").split(' ').list()
    (square_at(numbers[0]), square_at(numbers[1]))
  })
}

fn square_at(coordinate: Str) -> Int {
  ((coordinate.to_int() else panic("{coordinate} is between squares")) - 20) / 40
}

// The aria-labels of all the elements that match a selector, which have to be siblings.
pub fn labels_of(tab: BrowserTab, selector: Str) -> List<Text> {
  List.filled_by(tab.count(css(selector)), index => {
    tab.attribute(css(":nth-child({index + 1} of {selector})"), "aria-label") else panic("no label")
  })
}

pub fn beat_of(tab: BrowserTab) -> Int { tab.value("Beat").to_int() else panic("not a beat") }

pub fn verdict_of(tab: BrowserTab) -> Text { tab.texts(css(".verdict h2")).join("") }

pub fn tickets_of(tab: BrowserTab) -> List<Text> { tab.texts(css(".ticket .name")) }

pub fn choose_puzzle(tab: BrowserTab, number: Int) {
  tab.click("Choose a puzzle")
  tab.click(css(".puzzle:nth-child({number})"))
  tab.hover(css("h1"))  // Or the mouse might be left pointing at a group.
}

pub fn commentary_of(tab: BrowserTab) -> Text { tab.texts(css(".commentary")).join("") }

// Uses up a puzzle's allowance, on groups of every parade and on beats all through the first half
// of the show. It gives the pauses that this should come to on the plain board.
pub fn scatter_pauses(tab: BrowserTab, level: Level) -> List<Pause> {
  parades = level.town.parades
  last_beat = last_beat_of(tab)
  var pauses = List<Pause>()
  for turn in 0..level.par + 2 {
    parade = turn % parades.size
    group = (turn / 2) % parades[parade].groups.size
    now = turn * last_beat / (2 * level.par + 4)
    tab.type("Beat", "{now}")
    tab.click("Pause {parades[parade].groups[group].act.name_in_sentence()}")

    pieces = play_out(parades, pauses, last_beat)
      .map(board => board.filter(it => it.parade == parade and it.group == group))
    beat = now + (pieces[now..].find_where(it => it != pieces[now]) else panic("no steps left"))
    pauses.push(Pause { parade, group, beat })
  }

  tab.hover(css("h1"))
  pauses
}

pub fn last_beat_of(tab: BrowserTab) -> Int {
  tab.attribute("Beat", "max")?.to_int() else panic("the timeline has no end")
}

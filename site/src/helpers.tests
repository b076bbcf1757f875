// Ways for the page's tests to read it.
import test_tabs { BrowserTab, css, wait }

// Goes to a beat, and waits for the picture to catch up.
pub fn scrub(tab: BrowserTab, beat: Int) {
  tab.type("Beat", "{beat}")
  wait(1s)
}

// The squares that an act's figures are drawn on, from its head to its tail.
pub fn squares_of(tab: BrowserTab, act: Str, length: Int) -> List<(Int, Int)> {
  List.filled_by(length, place => {
    transform = tab.attribute(css("[data-act={act}] > use:nth-of-type({place + 1})"), "transform")
      else panic("not drawn")
    numbers =
      transform.replace("translate(", "").replace(".0", "").replace(")", "").split(' ').list()
    (square_at(numbers[0]), square_at(numbers[1]))
  })
}

fn square_at(coordinate: Str) -> Int {
  ((coordinate.to_int() else panic("{coordinate} is between squares")) - 20) / 40
}

// The aria-labels of all the elements that match a selector, which have to be siblings.
pub fn labels_of(tab: BrowserTab, selector: Str) -> List<Text> {
  List.filled_by(tab.count(css(selector)), index => {
    tab.attribute(css(":nth-child({index + 1} of {selector})"), "aria-label") else panic("no label")
  })
}

pub fn beat_of(tab: BrowserTab) -> Int { tab.value("Beat").to_int() else panic("not a beat") }

pub fn verdict_of(tab: BrowserTab) -> Text { tab.texts(css(".verdict h2")).join("") }

pub fn tickets_of(tab: BrowserTab) -> List<Text> { tab.texts(css(".ticket .name")) }

pub fn choose_puzzle(tab: BrowserTab, number: Int) {
  tab.click("Choose a puzzle")
  tab.click(css(".puzzle:nth-child({number})"))
}

pub fn commentary_of(tab: BrowserTab) -> Text { tab.texts(css(".commentary")).join("") }

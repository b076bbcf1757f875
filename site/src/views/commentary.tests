import test_tabs { css, open_tab }
import ../helpers { choose_puzzle, commentary_of, hold_tooth, point_away, pull_to, tooth }

with test_tabs

test "the commentary names the groups in a tangle" {
  tab = open_tab("/")
  tab.click("Next tangle")
  expect commentary_of(tab) == "At A, the brass band and the cake are tangled."
}

test "a long preview doesn't move the map in a narrow window" {
  tab = open_tab("/")
  tab.resize(910, 700)
  choose_puzzle(tab, 8)
  for _ in 0..3 { tab.click("Pause the train") }
  point_away(tab)
  before = tab.bounding_box(css("[data-act=train]"))
  tab.hover("Pause the train")
  expect commentary_of(tab)
    == "Pausing the train on beat 8 would hold up the brass band and the whale. That makes 4 pauses and 9 tangles."
  expect tab.bounding_box(css("[data-act=train]")) == before
}

test "each window keeps room for the lines of words that commentary.css lists" {
  tab = open_tab("/")
  choose_puzzle(tab, 2)  // Its tip is short, so it doesn't stretch the room.
  for (width, height, is_under, lines) in [
    (1241, 800, false, 2.0),
    (1101, 800, false, 3.0),
    (901, 800, true, 2.0),
    (681, 800, false, 3.0),
    (521, 800, true, 2.0),
    (520, 800, true, 3.0),
    (800, 390, true, 2.0),
    (799, 390, true, 3.0),
  ] {
    tab.resize(width, height)
    (buttons, words) = (tab.bounding_box(css(".transport")), tab.bounding_box(css(".commentary")))
    expect (words.y >= buttons.y + buttons.height) == is_under

    // A line is from 15 to 18 pixels high, by the size of its type.
    room = if is_under { words } else { tab.bounding_box(css(".deck-top")) }
    expect 15.0 * lines <= room.height <= 18.0 * lines
  }
}

// The widths are the ends of each range in commentary.css.
test "in a window of any width, pointing at a group moves nothing that can be clicked" {
  set_time_limit(120s)
  tab = open_tab("/")
  choose_puzzle(tab, 11)
  for _ in 0..3 { tab.click("Pause the whale") }
  parts = css(".stage, .transport, .track, .groups")
  for width in [1800, 1241, 1240, 1101, 1100, 901, 900, 681, 680, 521, 520, 360] {
    point_away(tab)
    tab.resize(width, 1400)
    before = tab.bounding_boxes(parts)
    for (name, words) in [
      (
        "whale",
        "beat 12 would hold up the balloon, the brass band and the train. That makes 4 pauses and 16 tangles.",
      ),
      ("cake", "beat 4 would hold up nobody else. That makes 4 pauses and 12 tangles."),
    ] {
      tab.hover("Pause the {name}")
      expect commentary_of(tab).ends_with(words) and tab.bounding_boxes(parts) == before
    }
  }
}

test "a drag's longest words don't move the timeline under the pointer" {
  set_time_limit(120s)
  tab = open_tab("/")
  choose_puzzle(tab, 10)
  for (width, height) in [(1241, 800), (901, 800), (844, 390), (667, 375), (320, 740)] {
    tab.resize(width, height)
    hold_tooth(tab, tooth("B", "Brass band"))
    before = tab.bounding_box(css(".track"))
    pull_to(tab, 10)
    expect commentary_of(tab).ends_with("no earlier pause of its own.")
    expect tab.bounding_box(css(".track")) == before
    tab.pointer_up()
    expect tab.bounding_box(css(".track")) == before
  }
}

test "the reason why a tooth stayed gives way to a preview or a hint, and doesn't come back" {
  tab = open_tab("/")
  tip = "The cake is about to meet the brass band. Drag its tooth to the right, into the gap."
  reason = "The ducks can go no further. The group has no earlier pause of its own."
  tab.press_in(css(tooth("A", "Ducks")), "shift+left")
  expect commentary_of(tab) == reason
  tab.hover("Pause the whale")
  expect commentary_of(tab)
    == "Pausing the whale on beat 2 would hold up nobody else. That makes 1 pause and 2 tangles."
  point_away(tab)
  expect commentary_of(tab) == tip

  tab.press_in(css(tooth("A", "Ducks")), "shift+left")
  expect commentary_of(tab) == reason
  tab.click("Hint")
  expect commentary_of(tab)
    == "Try pausing the cake on beat 8: move the lit tooth at A one stop right."
}

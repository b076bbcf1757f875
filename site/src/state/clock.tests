import test_tabs { css, open_tab, wait }
import ../helpers { beat_of, scrub }

with test_tabs

test "playing goes a beat at a time, stops at the end, and then starts over" {
  tab = open_tab("/")
  tab.click("Play")
  wait(1s)
  expect beat_of(tab) == 3
  wait(10s)
  expect beat_of(tab) == 17
  tab.click("Play")
  wait(400ms)
  tab.click("Stop")
  wait(2s)
  expect beat_of(tab) == 1
}

test "moving the playhead stops the playing, and never leaves the timeline" {
  tab = open_tab("/")
  tab.click("Previous beat")
  expect beat_of(tab) == 0
  tab.click("Play")
  wait(700ms)
  tab.click("Next beat")
  wait(2s)
  expect beat_of(tab) == 3
  scrub(tab, 17)
  tab.click("Next beat")
  expect beat_of(tab) == 17
  tab.click("Back to the start")
  expect beat_of(tab) == 0
}

test "Next tangle visits each tangle in turn" {
  tab = open_tab("/")
  tab.click("Pause the brass band")
  for beat in [8, 9, 8] {
    tab.click("Next tangle")
    expect beat_of(tab) == beat
  }
}

test "clearing the last tangle plays the show from the start" {
  tab = open_tab("/")
  scrub(tab, 6)
  expect tab.count(css(".confetti")) == 0
  tab.click("Pause the cake")
  wait(700ms)
  expect beat_of(tab) == 2 and tab.is_visible("Stop")
  expect tab.count(css(".confetti")) == 1 and tab.is_disabled("Next tangle")
}

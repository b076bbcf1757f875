import test_tabs { css, open_tab, role, wait }
import ../helpers {
  beat_of, choose_puzzle, drag_tooth, last_beat_of, scrub, tickets_of, tooth, verdict_of,
}

with test_tabs

test "playing goes a beat at a time, stops at the end, and then starts over" {
  tab = open_tab("/")
  tab.click("Play")
  wait(1s)
  expect beat_of(tab) == 3
  wait(10s)
  expect beat_of(tab) == 15
  tab.click("Next beat")
  expect beat_of(tab) == 15
  tab.click("Play")
  wait(400ms)
  tab.click("Stop")
  wait(2s)
  expect beat_of(tab) == 1
}

test "moving the playhead stops the playing, and never leaves the timeline" {
  tab = open_tab("/")
  tab.click("Previous beat")
  expect beat_of(tab) == 0
  tab.click("Play")
  wait(700ms)
  tab.click("Next beat")
  wait(2s)
  expect beat_of(tab) == 3
  scrub(tab, 15)
  tab.click("Next beat")
  expect beat_of(tab) == 15
  tab.click("Back to the start")
  expect beat_of(tab) == 0
}

test "Next tangle visits each tangle in turn" {
  tab = open_tab("/")
  tab.click("Pause the brass band")
  for beat in [8, 9, 8] {
    tab.click("Next tangle")
    expect beat_of(tab) == beat
  }
}

test "clearing the last tangle plays the show from the start" {
  tab = open_tab("/")
  scrub(tab, 6)
  expect tab.count(css(".confetti")) == 0
  tab.click("Pause the cake")
  wait(700ms)
  expect beat_of(tab) == 2 and tab.is_visible("Stop")
  expect tab.count(css(".confetti")) == 1 and tab.is_disabled("Next tangle")
}

test "a drag that clears the last tangle plays the show from the start to the end" {
  tab = open_tab("/")
  scrub(tab, 12)
  drag_tooth(tab, tooth("A", "Cake"), 10)
  expect tickets_of(tab) == ["Cake, beat 8"] and tab.is_visible(role(:img, "3 of 3 stars"))
  wait(700ms)
  expect beat_of(tab) == 2
  wait(10s)
  expect beat_of(tab) == 15 and tab.is_visible("Play")
}

test "Undo and Redo play the show when they clear the last tangle, unless motion is reduced" {
  tab = open_tab("/")
  is_reduced = each(false, true)
  tab.set_reduced_motion(is_reduced)
  tab.click("Pause the cake")
  for (tangling, clearing) in [("Undo", "Redo"), ("Clear all pauses", "Undo")] {
    for button in [tangling, "Next tangle", clearing] { tab.click(button) }
    expect verdict_of(tab) == "All clear!" and beat_of(tab) == if is_reduced { 8 } else { 0 }
    wait(10s)
    expect beat_of(tab) == if is_reduced { 8 } else { 15 }
  }
}

test "when the timeline shrinks to the playhead or past it, the playhead stops at the end" {
  tab = open_tab("/")
  tab.store(
    :local,
    "parades",
    `{"records":{"Opening Day":{"pauses":[{"parade":0,"group":0,"beat":17}]}}}`,
  )
  (start, plays) = each((17, false), (16, true), (15, true), (14, true))
  scrub(tab, start)
  if plays { tab.click("Play") }
  tab.click("Clear all pauses")
  expect beat_of(tab) == min(start, 15)
  wait(2s)
  expect beat_of(tab) == 15 and last_beat_of(tab) == 15 and tab.is_visible("Play")
  tab.click("Undo")
  expect beat_of(tab) == 15 and last_beat_of(tab) == 17
}

test "a change that shrinks the timeline and clears the last tangle still plays the show" {
  tab = open_tab("/")
  choose_puzzle(tab, 5)
  for _ in 0..3 {
    tab.click("Hint")
    tab.click(css(".hinted"))
  }

  for _ in 0..2 { tab.press_in(css(tooth("B", "Whale")), "shift+right") }
  scrub(tab, 35)
  drag_tooth(tab, tooth("B", "Whale"), 27)
  wait(700ms)
  expect last_beat_of(tab) == 33 and beat_of(tab) == 2 and tab.is_visible("Stop")
}

test "another tab's change that shrinks the timeline stops Play at the end" {
  (first, second) = (open_tab("/"), open_tab("/"))
  for _ in 0..3 { first.click("Pause the ducks") }
  scrub(second, 15)
  second.click("Play")
  expect last_beat_of(second) == 16
  first.click("Undo")
  wait(2s)
  expect last_beat_of(second) == 15 and beat_of(second) == 15 and second.is_visible("Play")
}

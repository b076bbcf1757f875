import random
import test_tabs { BrowserTab, css, open_tab, role, wait }
import ../helpers {
  beat_of, choose_puzzle, drag_tooth, last_beat_of, record, scrub, span_of, store_progress,
  tickets_of, tooth, verdict_of,
}
import ../rules/samples { pause }

with test_tabs

test "playing goes a beat at a time, stops at the end, and then starts over" {
  tab = open_tab("/")
  tab.click("Play")
  wait(1s)
  expect beat_of(tab) == 3
  wait(10s)
  expect beat_of(tab) == 15
  tab.click("Next beat")
  expect beat_of(tab) == 15
  tab.click("Play")
  wait(400ms)
  tab.click("Stop")
  wait(2s)
  expect beat_of(tab) == 1
}

test "moving the playhead stops the playing, and never leaves the timeline" {
  tab = open_tab("/")
  tab.click("Previous beat")
  expect beat_of(tab) == 0
  tab.click("Play")
  wait(700ms)
  tab.click("Next beat")
  wait(2s)
  expect beat_of(tab) == 3
  scrub(tab, 15)
  tab.click("Next beat")
  expect beat_of(tab) == 15
  tab.click("Back to the start")
  expect beat_of(tab) == 0
}

test "Next tangle visits each tangle in turn" {
  tab = open_tab("/")
  tab.click("Pause the brass band")
  for beat in [8, 9, 8] {
    tab.click("Next tangle")
    expect beat_of(tab) == beat
  }
}

test "clearing the last tangle plays the show from the start" {
  tab = open_tab("/")
  scrub(tab, 6)
  expect tab.count(css(".confetti")) == 0
  tab.click("Pause the cake")
  wait(700ms)
  expect beat_of(tab) == 2 and tab.is_visible("Stop")
  expect tab.count(css(".confetti")) == 1 and tab.is_disabled("Next tangle")
}

test "a drag that clears the last tangle plays the show from the start to the end" {
  tab = open_tab("/")
  scrub(tab, 12)
  drag_tooth(tab, tooth("A", "Cake"), 10)
  expect tickets_of(tab) == ["Cake, beat 8"] and tab.is_visible(role(:img, "3 of 3 stars"))
  wait(700ms)
  expect beat_of(tab) == 2
  wait(10s)
  expect beat_of(tab) == 15 and tab.is_visible("Play")
}

test "Undo and Redo play the show when they clear the last tangle, unless motion is reduced" {
  tab = open_tab("/")
  is_reduced = each(false, true)
  tab.set_reduced_motion(is_reduced)
  tab.click("Pause the cake")
  for (tangling, clearing) in [("Undo", "Redo"), ("Clear all pauses", "Undo")] {
    for button in [tangling, "Next tangle", clearing] { tab.click(button) }
    expect verdict_of(tab) == "All clear!" and beat_of(tab) == if is_reduced { 8 } else { 0 }
    wait(10s)
    expect beat_of(tab) == if is_reduced { 8 } else { 15 }
  }
}

test "the show doesn't start when another tab clears it, on a reload, or on opening it again" {
  (first, second) = (open_tab("/"), open_tab("/"))
  first.click("Pause the cake")
  for way in 0..3 {
    if way == 1 { second.reload() }
    if way == 2 {
      for number in [2, 1] { choose_puzzle(second, number) }
    }

    wait(1s)
    expect verdict_of(second) == "All clear!" and beat_of(second) == 0
  }
}

type Change = click | drag | nudge | shift | take_back | clear | undo | redo

fn make_change(tab: BrowserTab, change: Change, edit dice: random.Rng) {
  title = if dice.chance(0.8) { "Cake" } else { "Whale" }
  (picked, ticket) = (tooth("A", title), dice.choice(tickets_of(tab)))
  match change {
    :click => tab.press_in("Pause the {title.lower_ascii()}", "enter")
    :drag => drag_tooth(tab, picked, span_of(tab, picked).0 + 2)
    :nudge => tab.press_in(css(picked), if ticket is none { "shift+right" } else { "shift+left" })
    :shift => {
      button = "{if dice.chance(0.5) { "Earlier" } else { "Later" }}: {ticket else return}"
      if tab.is_enabled(button) { tab.click(button) }
    }
    :take_back => tab.click("Take back: {ticket else return}")
    :clear => if ticket is not none { tab.click("Clear all pauses") }
    :undo => tab.press("ctrl+z")
    :redo => tab.press("ctrl+shift+z")
  }
}

test "the show plays after just those changes that clear the last tangle, whatever their kind" {
  set_time_limit(240s)
  tab = open_tab("/")
  var dice = random.new(1), shows = 0
  for _ in 0..30 {
    for change in [Change.all[dice.below(Change.all.size)], :undo, :redo] {
      tab.type("Beat", "3")
      was_tangled = verdict_of(tab) != "All clear!"
      make_change(tab, change, edit dice)
      plays = was_tangled and verdict_of(tab) == "All clear!"
      expect (beat_of(tab), tab.is_visible("Stop")) == if plays { (0, true) } else { (3, false) }
      if plays { shows += 1 }
    }
  }

  expect shows >= 8
}

test "when the timeline shrinks to the playhead or past it, the playhead stops at the end" {
  tab = open_tab("/")
  store_progress(tab, [record("Opening Day", pauses: [pause(0, 0, 17)])])
  (start, plays) = each((17, false), (16, true), (15, true), (14, true))
  scrub(tab, start)
  if plays { tab.click("Play") }
  tab.click("Clear all pauses")
  expect beat_of(tab) == min(start, 15)
  wait(2s)
  expect beat_of(tab) == 15 and last_beat_of(tab) == 15 and tab.is_visible("Play")
  tab.click("Undo")
  expect beat_of(tab) == 15 and last_beat_of(tab) == 17
}

test "a change that shrinks the timeline and clears the last tangle still plays the show" {
  tab = open_tab("/")
  choose_puzzle(tab, 5)
  for _ in 0..3 {
    tab.click("Hint")
    tab.click(css(".hinted"))
  }

  for _ in 0..2 { tab.press_in(css(tooth("B", "Whale")), "shift+right") }
  scrub(tab, 35)
  drag_tooth(tab, tooth("B", "Whale"), 27)
  wait(700ms)
  expect last_beat_of(tab) == 33 and beat_of(tab) == 2 and tab.is_visible("Stop")
}

test "another tab's change that shrinks the timeline stops Play at the end" {
  (first, second) = (open_tab("/"), open_tab("/"))
  for _ in 0..3 { first.click("Pause the ducks") }
  scrub(second, 15)
  second.click("Play")
  expect last_beat_of(second) == 16
  first.click("Undo")
  wait(2s)
  expect last_beat_of(second) == 15 and beat_of(second) == 15 and second.is_visible("Play")
}

import test_tabs { css, open_blank_tab, open_tab, role, wait }
import ./helpers {
  beat_of, commentary_of, labels_of, open_puzzle, scrub, squares_of, tickets_of, verdict_of,
}

with test_tabs

test "scrubbing moves each parade at its own tempo" {
  tab = open_tab("/")
  expect squares_of(tab, "brass", 2) == [(6, 7), (5, 7)]
  expect squares_of(tab, "cake", 1) == [(13, 3)]
  scrub(tab, 5)
  expect squares_of(tab, "brass", 2) == [(11, 7), (10, 7)]
  expect squares_of(tab, "cake", 1) == [(13, 5)]
}

test "the timeline says when each group is on the crossing, and marks the tangle" {
  tab = open_tab("/")
  expect labels_of(tab, ".upper > .tooth")
    == ["Drum major, from beat 3 to 3", "Brass band, from beat 7 to 8", "Ducks, from beat 12 to 13"]
  expect labels_of(tab, ".comb:not(.upper) > .tooth")
    == ["Whale, from beat 4 to 5", "Cake, from beat 8 to 9"]
  expect labels_of(tab, ".tangle") == ["Beat 8: Brass band and Cake tangle"]
}

test "the map shows a collision on the tangled beat, and on no other" {
  tab = open_tab("/")
  for beat in 6..=10 {
    scrub(tab, beat)
    expect tab.count(css(".collision[data-crossing=A]")) == if beat == 8 { 1 } else { 0 }
  }
}

test "the marks and the playhead line up with the beats under the pointer" {
  tab = open_tab("/")
  track = tab.bounding_box(css(".track"))
  mark = tab.bounding_box(css(".tangle"))
  cake = tab.bounding_box(css(".tooth[aria-label^=Cake]"))
  expect (cake.x - mark.x).abs() < 1.0 and (cake.width - 2.0 * mark.width).abs() < 1.0

  tab.point_at(css(".track"), 3.0, 10.0)
  tab.pointer_down()
  tab.point_at(css(".track"), mark.x - track.x + mark.width - 2.0, 10.0)
  expect beat_of(tab) == 8
  expect (tab.bounding_box(css(".playhead")).x - mark.x).abs() < 1.0

  tab.pointer_up()
  tab.point_at(css(".track"), 3.0, 10.0)
  expect beat_of(tab) == 8
}

test "clicking the cake on the map clears the first puzzle" {
  tab = open_tab("/")
  expect verdict_of(tab) == "1 tangle"
  tab.click(css("[data-act=cake]"))
  expect verdict_of(tab) == "All clear!" and tab.is_visible(role(:img, "3 of 3 stars"))
  expect labels_of(tab, ".comb:not(.upper) > .tooth")[1] == "Cake, from beat 10 to 11"
  expect tab.count(css(".tangle, .tangled")) == 0
}

test "a pause goes on the group's next step after the playhead" {
  tab = open_tab("/")
  scrub(tab, 7)
  tab.click("Pause the brass band")
  expect labels_of(tab, ".upper > .tooth")[1] == "Brass band, from beat 7 to 9"
  expect labels_of(tab, ".tangle")
    == ["Beat 8: Brass band and Cake tangle", "Beat 9: Brass band and Cake tangle"]
  expect verdict_of(tab) == "2 tangles"
}

test "a group behind is held up only once its gap has closed" {
  tab = open_tab("/")
  tab.click("Pause the whale")
  expect labels_of(tab, ".comb:not(.upper) > .tooth")
    == ["Whale, from beat 6 to 7", "Cake, from beat 8 to 9"]
  expect tab.count(css("[data-act=cake] .bubble")) == 0

  tab.click("Pause the whale")
  expect labels_of(tab, ".comb:not(.upper) > .tooth")
    == ["Whale, from beat 8 to 9", "Cake, from beat 10 to 11"]
  expect tab.texts(css("[data-act=whale] .bubble")) == ["2"]
  scrub(tab, 4)
  expect tab.count(css("[data-act=cake] .bubble.held")) == 1
  expect squares_of(tab, "whale", 1) == [(13, 5)] and squares_of(tab, "cake", 1) == [(13, 4)]
}

test "a pause beyond the allowance is refused" {
  tab = open_tab("/")
  for _ in 0..4 { tab.click("Pause the ducks") }
  expect labels_of(tab, ".upper > .tooth")[2] == "Ducks, from beat 15 to 16"
  expect tab.is_visible("You have no pauses left. Take one back to try another.")
}

test "a pause after the end of the timeline is refused" {
  tab = open_tab("/")
  scrub(tab, 17)
  tab.click("Pause the cake")
  expect tab.is_visible("That group has no steps left. Go back along the timeline first.")
}

test "a pause can be moved, until it's too late to help" {
  tab = open_tab("/")
  tab.click("Pause the cake")
  expect tickets_of(tab) == ["Cake, beat 2"] and tab.is_disabled("Earlier: Cake, beat 2")
  for beat in [2, 4, 6] { tab.click("Later: Cake, beat {beat}") }
  expect tickets_of(tab) == ["Cake, beat 8"] and verdict_of(tab) == "All clear!"
  tab.click("Later: Cake, beat 8")
  expect verdict_of(tab) == "1 tangle"
  tab.click("Cake, beat 10")
  expect beat_of(tab) == 10
  tab.click("Earlier: Cake, beat 10")
  expect verdict_of(tab) == "All clear!"
}

test "taking back, clearing, undoing and redoing" {
  tab = open_tab("/")
  expect tab.is_disabled("Undo") and tab.is_disabled("Clear all pauses")
  for name in ["ducks", "cake", "ducks"] { tab.click("Pause the {name}") }
  expect tab.is_visible("3 of 3") and tab.is_visible(role(:img, "1 of 3 stars"))
  tab.click("Take back: Ducks, beat 1")
  expect tickets_of(tab) == ["Cake, beat 2", "Ducks, beat 2"]
  expect tab.is_visible(role(:img, "2 of 3 stars"))
    and tab.is_visible("It can be done with just 1.")
  tab.click("Clear all pauses")
  expect tickets_of(tab).is_empty() and verdict_of(tab) == "1 tangle"
  tab.click("Undo")
  tab.click("Undo")
  expect tickets_of(tab) == ["Ducks, beat 1", "Cake, beat 2", "Ducks, beat 2"]
  tab.click("Redo")
  expect tickets_of(tab) == ["Cake, beat 2", "Ducks, beat 2"] and tab.count(css(".flag")) == 2
}

test "playing goes a beat at a time, stops at the end, and then starts over" {
  tab = open_tab("/")
  tab.click("Play")
  wait(1s)
  expect beat_of(tab) == 3
  wait(10s)
  expect beat_of(tab) == 17
  tab.click("Play")
  wait(400ms)
  tab.click("Stop")
  wait(2s)
  expect beat_of(tab) == 1
}

test "moving the playhead stops the playing, and never leaves the timeline" {
  tab = open_tab("/")
  tab.click("Previous beat")
  expect beat_of(tab) == 0
  tab.click("Play")
  wait(700ms)
  tab.click("Next beat")
  wait(2s)
  expect beat_of(tab) == 3
  scrub(tab, 17)
  tab.click("Next beat")
  expect beat_of(tab) == 17
  tab.click("Back to the start")
  expect beat_of(tab) == 0
}

test "Next tangle visits each tangle in turn" {
  tab = open_tab("/")
  tab.click("Pause the brass band")
  for beat in [8, 9, 8] {
    tab.click("Next tangle")
    expect beat_of(tab) == beat
  }
}

test "clearing the last tangle plays the show from the start" {
  tab = open_tab("/")
  scrub(tab, 6)
  expect tab.count(css(".confetti")) == 0
  tab.click("Pause the cake")
  wait(700ms)
  expect beat_of(tab) == 2 and tab.is_visible("Stop")
  expect tab.count(css(".confetti")) == 1 and tab.is_disabled("Next tangle")
}

test "Next opens a fresh puzzle, stopped at its start, with nothing to undo" {
  tab = open_tab("/")
  tab.click("Pause the cake")
  wait(1s)
  tab.click("Next puzzle")
  wait(1s)
  expect tab.is_visible("Market Day") and beat_of(tab) == 0
  expect tickets_of(tab).is_empty() and tab.is_disabled("Undo") and tab.is_visible("0 of 4")
}

test "each puzzle's pauses and best stars outlast a reload" {
  tab = open_tab("/")
  tab.click("Pause the cake")
  tab.click("Pause the ducks")
  open_puzzle(tab, 2)
  tab.click("Pause the rocket")
  tab.click("Pause the flags")
  tab.click("Undo")
  tab.reload()
  expect tickets_of(tab) == ["Rocket, beat 2"]

  tab.click("Choose a puzzle")
  expect tab.is_visible("3 of 36 stars")
  expect labels_of(tab, ".puzzle")[..2] == ["Opening Day, 3 of 3 stars", "Market Day, 0 of 3 stars"]
  tab.click("Opening Day, 3 of 3 stars")
  expect tickets_of(tab) == ["Cake, beat 2", "Ducks, beat 1"]
}

test "two tabs keep each other's stars" {
  (first, second) = (open_tab("/"), open_tab("/"))
  first.click("Pause the cake")
  second.click("Pause the ducks")
  open_puzzle(first, 2)
  first.click("Pause the big band")
  second.click("Undo")
  first.click("Pause the elephant")
  second.click("Choose a puzzle")
  expect second.is_visible("6 of 36 stars")
}

test "damaged progress doesn't stop the page" {
  tab = open_tab("/")
  pauses = `[{"parade":7,"group":0,"beat":2},{"parade":1,"group":1,"beat":2}]`
  tab.store(
    :local,
    "parades",
    `{"open_puzzle":"Gone","records":{"Opening Day":{"pauses":` + pauses + "}}}",
  )
  tab.reload()
  expect tickets_of(tab) == ["Cake, beat 2"]
  tab.store(:local, "parades", "not JSON")
  tab.reload()
  expect tickets_of(tab).is_empty() and verdict_of(tab) == "1 tangle"
}

test "pointing at a group says who it would hold up, and outlines where the teeth would go" {
  tab = open_tab("/")
  tab.hover("Pause the whale")
  expect commentary_of(tab) == "Pausing the whale on beat 2 would hold up nobody else."
  expect tab.count(css(".ghost-tooth")) == 1 and tickets_of(tab).is_empty()

  // Beats 6 and 7 of 18 start a third of the way along, and take up a ninth.
  beats_6_and_7 = "[style*='left: 33.33'][style*='width: 11.11']"
  expect tab.count(css(".ghost-tooth{beats_6_and_7}")) == 1
  tab.click("Pause the whale")
  expect tab.count(css(".tooth.pointed{beats_6_and_7}")) == 1
  expect commentary_of(tab) == "Pausing the whale on beat 4 would hold up the cake."
  expect tab.count(css(".ghost-tooth")) == 2

  tab.hover(css("h1"))
  expect tab.count(css(".ghost-tooth, .pointed, .halo")) == 0
}

test "the commentary names the groups in a tangle" {
  tab = open_tab("/")
  tab.click("Next tangle")
  expect commentary_of(tab) == "At A, the brass band and the cake are tangled."
}

test "hints alone win every star" {
  set_time_limit(240s)
  tab = open_tab("/")
  for number, par in [1, 2, 3, 2, 3, 3, 3, 4, 4, 5, 5, 5] {
    if number > 0 { tab.click("Next puzzle") }
    for _ in 0..par {
      tab.click("Hint")
      tab.click(css(".hinted"))
    }

    expect tab.is_visible(role(:img, "3 of 3 stars")) and tab.is_disabled("Hint")
  }

  expect tab.is_visible("Every star is yours!")
}

test "a hint points out a wrong pause, and goes once the plan changes" {
  tab = open_tab("/")
  tab.click("Pause the whale")
  tab.click("Hint")
  expect commentary_of(tab) == "Try taking back the pause for the whale on beat 2."
  expect tab.texts(css(".hinted .name")) == ["Whale, beat 2"]
  tab.click("Take back: Whale, beat 2")
  expect tab.count(css(".hinted")) == 0
  scrub(tab, 12)
  tab.click("Hint")
  expect commentary_of(tab) == "Try pausing the cake on beat 2." and beat_of(tab) == 1
}

test "turning the sound off is remembered" {
  tab = open_tab("/")
  expect tab.attribute("Sound", "aria-pressed") == "true"
  tab.click("Sound")
  tab.reload()
  expect tab.attribute("Sound", "aria-pressed") == "false"
}

test "the keys move the playhead by one beat, even when the timeline has the focus" {
  tab = open_tab("/")
  tab.press("right")
  tab.press_in("Beat", "right")
  expect beat_of(tab) == 2
  tab.press("t")
  tab.press("left")
  expect beat_of(tab) == 7
  tab.press("home")
  tab.press("p")
  wait(400ms)
  tab.press("p")
  wait(1s)
  expect beat_of(tab) == 1
}

test "a puzzle can be played from the keyboard" {
  tab = open_tab("/")
  tab.focus("Pause the whale")
  tab.press("tab")
  expect commentary_of(tab) == "Pausing the cake on beat 2 would hold up nobody else."
  tab.press("enter")
  expect verdict_of(tab) == "All clear!"
  tab.press("ctrl+z")
  expect verdict_of(tab) == "1 tangle"
  tab.press("ctrl+shift+z")
  expect verdict_of(tab) == "All clear!"
}

test "the help opens and closes, and keeps its keys from the game" {
  tab = open_tab("/")
  tab.press("?")
  expect tab.is_visible(role(:dialog, "How to play"))
  tab.press("t")
  tab.click("Got it")
  expect tab.count(role(:dialog)) == 0 and beat_of(tab) == 0
}

test "the fullest puzzles fit a phone, and a finger can scrub and pause" {
  tab = open_blank_tab()
  tab.add_touch_screen()
  tab.resize(360, 740)
  tab.visit("/")
  for number in [6, 10, 12] {
    open_puzzle(tab, number)
    expect not tab.overflows_horizontally(css("html"))
  }

  open_puzzle(tab, 1)
  width = tab.bounding_box(css(".track")).width
  tab.finger_down(css(".track"), width * 0.5 / 18.0, 50.0)
  tab.finger_move(css(".track"), width * 6.5 / 18.0, 50.0)
  tab.finger_up()
  tab.tap("Pause the whale")
  expect tickets_of(tab) == ["Whale, beat 8"]
  expect tab.count(css(".ghost-tooth")) == 0
}

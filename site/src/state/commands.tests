import test_tabs { css, open_tab, role, wait }
import ../helpers { beat_of, commentary_of, span_of, tangled_beats, tickets_of, tooth, verdict_of }

with test_tabs

test "the keys move the playhead by one beat, even when the timeline has the focus" {
  tab = open_tab("/")
  tab.press("right")
  tab.press_in("Beat", "right")
  expect beat_of(tab) == 2
  tab.press("t")
  tab.press("left")
  expect beat_of(tab) == 7
  tab.press("home")
  tab.press("p")
  wait(400ms)
  tab.press("p")
  wait(1s)
  expect beat_of(tab) == 1
}

test "a puzzle can be played from the keyboard" {
  tab = open_tab("/")
  tab.focus("Pause the whale")
  tab.press("tab")
  expect commentary_of(tab)
    == "Pausing the cake on beat 2 would hold up nobody else. That makes 1 pause and no tangles."
  tab.press("enter")
  expect verdict_of(tab) == "All clear!"
  tab.press("ctrl+z")
  expect verdict_of(tab) == "1 tangle"
  tab.press("ctrl+shift+z")
  expect verdict_of(tab) == "All clear!"
}

test "Shift and an arrow move a tooth one stop, and it keeps the focus" {
  tab = open_tab("/")
  cake = tooth("A", "Cake")
  tab.click("Next tangle")
  tab.click("Pause the cake")
  tab.press_in(css(tooth("A", "Whale")), "tab")
  tab.press("shift+right")
  expect tickets_of(tab) == ["Cake, beat 10", "Cake, beat 8"] and span_of(tab, cake).0 == 12
  expect tangled_beats(tab) == [12, 13] and tab.is_focused(css(cake)) and beat_of(tab) == 8
  tab.press("shift+left")
  expect tickets_of(tab) == ["Cake, beat 8"] and span_of(tab, cake).0 == 10
  expect tab.is_visible(role(:img, "3 of 3 stars"))
}

test "a tooth that the keys can't move says why, until the player moves on" {
  tab = open_tab("/")
  tab.press_in(css(tooth("A", "Ducks")), "shift+left")
  expect tab.texts(role(:alert))
    == ["The ducks can go no further. The group has no earlier pause of its own."]
  for _ in 0..4 { tab.press("shift+right") }
  expect tab.texts(role(:alert)) == ["The ducks can go no further. No pauses are left."]
  tab.press("right")
  expect tab.texts(role(:alert)).is_empty() and beat_of(tab) == 1 and tickets_of(tab).size == 3
}

test "the first tip and the help teach dragging" {
  tab = open_tab("/")
  expect commentary_of(tab).ends_with("Drag its tooth to the right, into the gap.")
  tab.press("?")
  for words in ["Drag a tooth into a gap", "Move the focused tooth", "Cancel a drag"] {
    expect tab.has_text(role(:dialog), words)
  }

  expect tab.bounding_box(css("dialog h2")).y > 0.0
}

test "the help opens and closes, and keeps its keys from the game" {
  tab = open_tab("/")
  tab.press("?")
  expect tab.is_visible(role(:dialog, "How to play"))
  tab.press("t")
  tab.click("Got it")
  expect tab.count(role(:dialog)) == 0 and beat_of(tab) == 0
}

test "M turns the sound off, and then on again" {
  tab = open_tab("/")
  for is_on in ["false", "true"] {
    tab.press("m")
    expect tab.attribute("Sound", "aria-pressed") == is_on
  }
}

import test_tabs { open_tab, role, wait }
import ../helpers { beat_of, commentary_of, verdict_of }

with test_tabs

test "the keys move the playhead by one beat, even when the timeline has the focus" {
  tab = open_tab("/")
  tab.press("right")
  tab.press_in("Beat", "right")
  expect beat_of(tab) == 2
  tab.press("t")
  tab.press("left")
  expect beat_of(tab) == 7
  tab.press("home")
  tab.press("p")
  wait(400ms)
  tab.press("p")
  wait(1s)
  expect beat_of(tab) == 1
}

test "a puzzle can be played from the keyboard" {
  tab = open_tab("/")
  tab.focus("Pause the whale")
  tab.press("tab")
  expect commentary_of(tab)
    == "Pausing the cake on beat 2 would hold up nobody else. That makes 1 pause and no tangles."
  tab.press("enter")
  expect verdict_of(tab) == "All clear!"
  tab.press("ctrl+z")
  expect verdict_of(tab) == "1 tangle"
  tab.press("ctrl+shift+z")
  expect verdict_of(tab) == "All clear!"
}

test "the help opens and closes, and keeps its keys from the game" {
  tab = open_tab("/")
  tab.press("?")
  expect tab.is_visible(role(:dialog, "How to play"))
  tab.press("t")
  tab.click("Got it")
  expect tab.count(role(:dialog)) == 0 and beat_of(tab) == 0
}

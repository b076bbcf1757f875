import test_tabs { css, open_tab, role }
import ../helpers { commentary_of, tickets_of, verdict_of }

with test_tabs

fn whale_words(beat: Int) -> Text {
  "Pausing the whale on beat {beat} would hold up nobody else. That makes 1 pause and 2 tangles."
}

test "a key leaves the preview on the group that's pointed at, and not the last one clicked" {
  tab = open_tab("/")
  tab.click("Pause the cake")
  for key in ["ctrl+z", "home"] { tab.press(key) }
  whale = each("Pause the whale", css("[data-act=whale]"))
  tab.hover(whale)
  for beat in [2, 4] {
    tab.press("right")
    expect commentary_of(tab) == whale_words(beat)
  }

  tab.pointer_down()
  tab.pointer_up()
  expect tickets_of(tab) == ["Whale, beat 4"] and verdict_of(tab) == "2 tangles"
}

test "Tab previews the group that it reaches, until the pointer next moves over one" {
  tab = open_tab("/")
  tab.point_at("Pause the whale", 20.0, 20.0)
  tab.press_in("Pause the whale", "tab")
  tab.press("right")
  expect commentary_of(tab)
    == "Pausing the cake on beat 2 would hold up nobody else. That makes 1 pause and no tangles."
  tab.point_at("Pause the whale", 22.0, 20.0)
  expect commentary_of(tab) == whale_words(2)
  tab.press("right")
  expect commentary_of(tab) == whale_words(4)
}

test "a group that Tab reached is previewed again after the help, and Enter gives that pause" {
  tab = open_tab("/")
  tab.press_in("Pause the whale", "tab")
  for key in ["?", "escape"] { tab.press(key) }
  expect commentary_of(tab)
    == "Pausing the cake on beat 2 would hold up nobody else. That makes 1 pause and no tangles."
  tab.press("enter")
  expect tickets_of(tab) == ["Cake, beat 2"] and tab.is_visible(role(:img, "3 of 3 stars"))
}

test "clicking a second group previews its next pause at once" {
  tab = open_tab("/")
  tab.click("Pause the whale")
  tab.click("Pause the ducks")
  expect tickets_of(tab) == ["Whale, beat 2", "Ducks, beat 1"]
  expect commentary_of(tab)
    == "Pausing the ducks on beat 2 would hold up nobody else. That makes 3 pauses and 2 tangles."
}

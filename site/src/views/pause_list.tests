import test_tabs { css, open_tab, role }
import ../helpers { beat_of, tickets_of, verdict_of }

with test_tabs

test "a pause can be moved, until it's too late to help" {
  tab = open_tab("/")
  tab.click("Pause the cake")
  expect tickets_of(tab) == ["Cake, beat 2"] and tab.is_disabled("Earlier: Cake, beat 2")
  for beat in [2, 4, 6] { tab.click("Later: Cake, beat {beat}") }
  expect tickets_of(tab) == ["Cake, beat 8"] and verdict_of(tab) == "All clear!"
  tab.click("Later: Cake, beat 8")
  expect verdict_of(tab) == "1 tangle"
  expect tab.count(css(".flag.team-gold[style*='left: 62.5%']")) == 1  // That is 10 beats of 16.
  tab.click("Cake, beat 10")
  expect beat_of(tab) == 10
  tab.click("Earlier: Cake, beat 10")
  expect verdict_of(tab) == "All clear!"
}

test "taking back, clearing, undoing and redoing" {
  tab = open_tab("/")
  expect tab.is_disabled("Undo") and tab.is_disabled("Clear all pauses")
  for name in ["ducks", "cake", "ducks"] { tab.click("Pause the {name}") }
  expect tab.is_visible("3 of 3") and tab.is_visible(role(:img, "1 of 3 stars"))
  tab.click("Take back: Ducks, beat 1")
  expect tickets_of(tab) == ["Cake, beat 2", "Ducks, beat 2"]
  expect tab.is_visible(role(:img, "2 of 3 stars"))
    and tab.is_visible("It can be done with just 1.")
  expect tab.count(css(".verdict .won")) == 2
  tab.click("Clear all pauses")
  expect tickets_of(tab).is_empty() and verdict_of(tab) == "1 tangle"
  tab.click("Undo")
  tab.click("Undo")
  expect tickets_of(tab) == ["Ducks, beat 1", "Cake, beat 2", "Ducks, beat 2"]
  tab.click("Redo")
  expect tickets_of(tab) == ["Cake, beat 2", "Ducks, beat 2"] and tab.count(css(".flag")) == 2
}

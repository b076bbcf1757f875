import test_tabs { css, open_tab }
import ../helpers { beat_of, choose_puzzle, is_in_view, scrub, tickets_of }

with test_tabs

test "the list gives each puzzle's tempos" {
  tab = open_tab("/")
  tab.click("Choose a puzzle")
  for (name, tempos) in [("Opening Day", "1:2"), ("Slow Waltz", "3:4"), ("Clockwork", "2:3:4")] {
    expect tab.texts(css(".puzzle[aria-label^='{name},'] small")) == ["Tempos {tempos}"]
  }
}

test "choosing the open puzzle again rewinds it and shows it whole, but keeps its pauses and Undo" {
  tab = open_tab("/")
  choose_puzzle(tab, 10)
  tab.click("Pause the train")
  scrub(tab, 40)
  tab.click("Zoom in")
  expect not is_in_view(tab, ".track")
  choose_puzzle(tab, 10)
  expect beat_of(tab) == 0 and is_in_view(tab, ".track") and tickets_of(tab) == ["Train, beat 4"]
  tab.click("Undo")
  expect tickets_of(tab).is_empty()
}

import test_tabs { BrowserTab, css, open_tab }
import ../helpers { choose_puzzle, hold_tooth, is_in_view, pull_to, spans_of, tooth }

with test_tabs

test "each flag shows its group, even where several pause on one beat on a phone" {
  tab = open_tab("/")
  tab.resize(360, 740)
  choose_puzzle(tab, 10)
  for name in ["cake", "balloon", "whale"] { tab.click("Pause the {name}") }
  expect spans_of(tab, ".flag") == [(3, 3), (4, 4), (4, 4)]
  for at, name in ["whale", "cake", "balloon"] {
    expect tab.attribute(css(".flag:nth-of-type({at + 1}) use"), "href") == "#art-{name}"
  }

  banners = tab.bounding_boxes(css(".banner"))
  for at in 1..3 { expect banners[at].x - banners[at - 1].x >= 17.0 }
}

test "a drag shows the flags that there would be" {
  tab = open_tab("/")
  hold_tooth(tab, tooth("A", "Cake"))
  pull_to(tab, 12)
  expect spans_of(tab, ".flag") == [(8, 8), (10, 10)]
}

test "pointing at a group adds no flag, and moves no tooth" {
  tab = open_tab("/")
  tab.hover("Pause the cake")
  expect spans_of(tab, ".ghost-tooth") == [(10, 11)]
  expect spans_of(tab, tooth("A", "Cake")) == [(8, 9)] and spans_of(tab, ".flag").is_empty()
}

test "a drag keeps the banners of pauses past the end on the ruler" {
  tab = open_tab("/")
  choose_puzzle(tab, 10)
  hold_tooth(tab, tooth("B", "Drummers"))
  pull_to(tab, 100)
  expect tab.count(css(".banner")) == 7
  for at in 1..=7 { expect is_in_view(tab, ".flag:nth-of-type({at}) .banner") }
}

fn expect_numbers(tab: BrowserTab, spacing: Int, last: Int) {
  expect tab.texts(css(".ruler span")) == List.filled_by(last / spacing + 1, at => "{at * spacing}")
}

test "the ruler numbers every fifth beat, every tenth of a long timeline, and all at full zoom" {
  tab = open_tab("/")
  expect tab.texts(css(".ruler span")) == ["0", "5", "10", "15"]
  choose_puzzle(tab, 3)
  expect_numbers(tab, spacing: 5, last: 35)
  choose_puzzle(tab, 10)
  expect_numbers(tab, spacing: 10, last: 80)
  for spacing in [5, 5, 1] {
    tab.click("Zoom in")
    expect_numbers(tab, spacing, last: 85)
  }
}

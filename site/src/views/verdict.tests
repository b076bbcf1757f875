import test_tabs { css, open_tab, role }
import ../helpers { choose_puzzle, labels_of }

with test_tabs

test "only an answer at par is called the fewest, and each pause more costs a star" {
  tab = open_tab("/")
  choose_puzzle(tab, 4)
  tab.click("Pause the brass band")
  expect tab.texts(css(".verdict p")) == ["Three stars for 2 pauses."]
  expect tab.count(css(".verdict .stars")) == 0
  tab.click("Undo")
  for _ in 0..2 {
    tab.click("Hint")
    tab.click(css(".hinted"))
  }

  expect tab.texts(css(".verdict p")) == ["It can’t be done with fewer."]
  expect tab.is_visible(role(:img, "3 of 3 stars"))

  // The ducks are past both crossings by then, and far ahead of the rest.
  for stars in [2, 1] {
    tab.type("Beat", "25")
    tab.click("Pause the ducks")
    expect tab.texts(css(".verdict p")) == ["It can be done with just 2."]
    expect tab.is_visible(role(:img, "{stars} of 3 stars"))
    expect tab.count(css(".verdict .won")) == stars
  }

  tab.click("Choose a puzzle")
  expect labels_of(tab, ".puzzle")[3] == "Second Thoughts, 3 of 3 stars"
}

test "after the last puzzle, Next opens the first that still has stars to win" {
  set_time_limit(120s)
  tab = open_tab("/")
  tab.click("Pause the cake")
  choose_puzzle(tab, 12)
  for _ in 0..5 {
    tab.click("Hint")
    tab.click(css(".hinted"))
  }

  expect tab.is_visible(role(:img, "3 of 3 stars"))
  tab.click("Next puzzle")
  expect tab.texts(css(".current b")) == ["Market Day"]
}

import test_tabs { css, open_tab, role }
import ../helpers { labels_of, scrub, squares_of, verdict_of }

with test_tabs

test "clicking the cake on the map clears the first puzzle" {
  tab = open_tab("/")
  expect verdict_of(tab) == "1 tangle"
  tab.click(css("[data-act=cake]"))
  expect verdict_of(tab) == "All clear!" and tab.is_visible(role(:img, "3 of 3 stars"))
  expect labels_of(tab, ".comb:not(.upper) > .tooth")[1] == "Cake, from beat 10 to 11"
  expect tab.count(css(".tangle, .tangled")) == 0
}

test "a pause goes on the group's next step after the playhead" {
  tab = open_tab("/")
  scrub(tab, 7)
  tab.click("Pause the brass band")
  expect labels_of(tab, ".upper > .tooth")[1] == "Brass band, from beat 7 to 9"
  expect labels_of(tab, ".tangle")
    == ["Beat 8: Brass band and Cake tangle", "Beat 9: Brass band and Cake tangle"]
  expect verdict_of(tab) == "2 tangles"
}

test "a group behind is held up only once its gap has closed" {
  tab = open_tab("/")
  tab.click("Pause the whale")
  expect labels_of(tab, ".comb:not(.upper) > .tooth")
    == ["Whale, from beat 6 to 7", "Cake, from beat 8 to 9"]
  expect tab.count(css("[data-act=cake] .bubble")) == 0

  tab.click("Pause the whale")
  expect labels_of(tab, ".comb:not(.upper) > .tooth")
    == ["Whale, from beat 8 to 9", "Cake, from beat 10 to 11"]
  expect tab.texts(css("[data-act=whale] .bubble")) == ["2"]
  scrub(tab, 4)
  expect tab.count(css(".team-blue .bubble")) == 0
  expect tab.count(css("[data-act=cake] .bubble.held")) == 1
  expect squares_of(tab, "whale", 1) == [(13, 5)] and squares_of(tab, "cake", 1) == [(13, 4)]
}

test "a pause beyond the allowance is refused" {
  tab = open_tab("/")
  for _ in 0..4 { tab.click("Pause the ducks") }
  expect labels_of(tab, ".upper > .tooth")[2] == "Ducks, from beat 15 to 16"
  expect tab.is_visible("You have no pauses left. Take one back to try another.")
}

test "a pause after the end of the timeline is refused" {
  tab = open_tab("/")
  scrub(tab, each(14, 15))  // The cake's next step is on beat 16.
  tab.click("Pause the cake")
  expect tab.is_visible("That group has no steps left. Go back along the timeline first.")
}

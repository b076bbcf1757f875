import test_tabs { css, open_tab }
import ../helpers { choose_puzzle, scrub, squares_of }

with test_tabs

test "scrubbing moves each parade at its own tempo" {
  tab = open_tab("/")
  expect squares_of(tab, "brass", 2) == [(6, 7), (5, 7)]
  expect squares_of(tab, "cake", 1) == [(13, 3)]
  scrub(tab, 5)
  expect tab.count(css(".carpet.team-blue[d='M420.0 300.0L460.0 300.0']")) == 1
  expect squares_of(tab, "brass", 2) == [(11, 7), (10, 7)]
  expect squares_of(tab, "cake", 1) == [(13, 5)]
}

test "the map shows a collision on the tangled beat, and on no other" {
  tab = open_tab("/")
  for beat in 6..=10 {
    scrub(tab, beat)
    expect tab.count(css(".collision[data-crossing=A]")) == if beat == 8 { 1 } else { 0 }
  }
}

test "the map draws a group round a corner, and reddens only the signs of tangled crossings" {
  tab = open_tab("/")
  choose_puzzle(tab, 4)
  expect squares_of(tab, "ducks", 2) == [(9, 8), (9, 9)]
  scrub(tab, 6)
  expect squares_of(tab, "big_band", 3) == [(9, 8), (9, 9), (10, 9)]
  expect tab.texts(css(".sign.tangled")) == ["A", "B"]

  scrub(tab, 0)
  tab.click("Pause the brass band")
  expect tab.texts(css(".sign")) == ["A", "B"]
  expect tab.texts(css(".sign.tangled")) == ["B"] and tab.texts(css(".letters .tangled")) == ["B"]
  tab.click("Next tangle")
  expect tab.attribute(css(".collision"), "transform") == "translate(460 136)"
}

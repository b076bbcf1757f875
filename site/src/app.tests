import test_tabs { open_tab }
import ./helpers { scrub, squares_of }

with test_tabs

test "scrubbing moves each parade at its own tempo" {
  tab = open_tab("/")
  expect squares_of(tab, "brass", 2) == [(6, 7), (5, 7)]
  expect squares_of(tab, "cake", 1) == [(13, 3)]
  scrub(tab, 5)
  expect squares_of(tab, "brass", 2) == [(11, 7), (10, 7)]
  expect squares_of(tab, "cake", 1) == [(13, 5)]
}

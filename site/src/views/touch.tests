// A finger on the timeline either scrolls the page or moves the playhead.
import test_tabs { BrowserTab, css, wait }
import ../helpers { beat_of, beat_width_of, choose_puzzle, lane, open_phone, scrub, tickets_of }

with test_tabs

fn open_slow_waltz() -> BrowserTab {
  tab = open_phone(360, 740)
  choose_puzzle(tab, 10)
  scrub(tab, 20)
  tab
}

fn top_of_page(tab: BrowserTab) -> F64 { tab.bounding_box(css(".page")).y }

test "a swipe up from a lane or the ruler scrolls the page, and leaves the playhead and Play alone" {
  set_time_limit(120s)
  tab = open_slow_waltz()
  (start, plays) = (css(each(lane("A"), ".ruler")), each(false, true))
  if plays { tab.tap("Play") }
  (x, top) = (83.5 * beat_width_of(tab), top_of_page(tab))
  tab.finger_down(start, x, 15.0)
  tab.finger_move(start, x, 15.0 - 130.0)
  tab.finger_up()
  expect top_of_page(tab) < top - 50.0 and beat_of(tab) == 20
  if plays {
    wait(1s)
    expect tab.is_visible("Stop") and beat_of(tab) == 24
  } else {
    tab.tap("Pause the brass band")
    expect tickets_of(tab) == ["Brass band, beat 21"]
  }
}

test "a tap moves the playhead, a sideways drag scrubs, and both stop Play" {
  tab = open_slow_waltz()
  width = beat_width_of(tab)
  tab.tap("Play")
  tab.finger_down(css(lane("A")), 80.5 * width, 15.0)
  tab.finger_up()
  expect beat_of(tab) == 80 and tab.is_visible("Play")

  tab.tap("Play")
  tab.finger_down(css(".ruler"), 10.5 * width, 15.0)
  for beat in [15, 25, 11, 40] {
    tab.finger_move(css(".ruler"), (F64(beat) + 0.5) * width, 15.0)
    expect beat_of(tab) == beat and tab.is_visible("Play")
  }

  tab.finger_up()
  expect beat_of(tab) == 40
}

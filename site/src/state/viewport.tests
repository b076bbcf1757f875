import test_tabs { css, open_tab, wait }
import ../helpers {
  beat_of, beat_width_of, choose_puzzle, is_in_view, open_phone, scrub, span_of, last_beat_of,
  spans_of, tooth, zoom_fully,
}

with test_tabs

test "zoom reaches 32 pixels a beat on any screen, and each puzzle opens whole" {
  set_time_limit(120s)
  tab = open_tab("/")
  tab.resize(each(280, 844, 1800), 900)
  for number in [10, 1, 12] {
    choose_puzzle(tab, number)
    expect is_in_view(tab, ".track") and tab.is_disabled("Zoom out")
    zoom_fully(tab)
    expect beat_width_of(tab) >= 32.0 and not tab.overflows_horizontally(css("html"))
  }

  tab.click("Whole timeline")
  expect is_in_view(tab, ".track")
}

test "the keys zoom in and out, round the playhead" {
  tab = open_tab("/")
  choose_puzzle(tab, 10)
  scrub(tab, 70)
  for (key, grows) in [("+", true), ("=", true), ("+", true), ("-", false), ("0", false)] {
    before = beat_width_of(tab)
    tab.press(key)
    expect if grows { beat_width_of(tab) > before } else { beat_width_of(tab) < before }
    expect is_in_view(tab, ".playhead") and span_of(tab, ".playhead") == (70, 70)
  }

  expect is_in_view(tab, ".track")
}

test "panning leaves the playhead and the letters alone, and the teeth and marks on their beats" {
  tab = open_tab("/")
  choose_puzzle(tab, 10)
  (spans, letters) = (spans_of(tab, ".tooth, .mark"), tab.bounding_boxes(css(".letters b")))
  zoom_fully(tab)
  for way in 0..4 {
    before = tab.bounding_box(css(".track")).x
    match way {
      0 => tab.scroll_by(css("#timeline-frame"), 300.0, 0.0)
      1 => tab.press_in("Pan the timeline", "right")
      2 => tab.type("Pan the timeline", "50")
      else => tab.press_in("Pan the timeline", "end")
    }

    expect tab.bounding_box(css(".track")).x < before and beat_of(tab) == 0
    expect spans_of(tab, ".tooth, .mark") == spans
    expect tab.bounding_boxes(css(".letters b")) == letters
  }
}

test "moving the playhead brings it into view, even if it stays on its beat" {
  tab = open_tab("/")
  tab.resize(360, 740)
  choose_puzzle(tab, 10)
  zoom_fully(tab)
  for button in ["Back to the start", "Next tangle", "Next beat", "Previous beat", "Play"] {
    tab.type("Pan the timeline", "70")
    expect not is_in_view(tab, ".playhead")
    tab.click(button)
    wait(1s)
    expect is_in_view(tab, ".playhead")
  }

  scrub(tab, 85)
  expect is_in_view(tab, ".playhead")
}

test "scrubbing a zoomed timeline doesn't slide it from under the pointer" {
  tab = open_tab("/")
  choose_puzzle(tab, 10)
  zoom_fully(tab)
  tab.type("Pan the timeline", "40")
  before = tab.bounding_box(css(".track"))
  tab.point_at(css(".track"), 41.5 * 32.0, 10.0)
  tab.pointer_down()
  tab.point_at(css(".track"), 40.5 * 32.0, 10.0)
  expect beat_of(tab) == 40 and tab.bounding_box(css(".track")) == before
}

test "a tooth that's moved by key stays in view" {
  tab = open_tab("/")
  tab.resize(360, 740)
  choose_puzzle(tab, 10)
  zoom_fully(tab)
  for _ in 0..4 {
    tab.press_in(css(tooth("A", "Cake")), "shift+right")
    expect is_in_view(tab, tooth("A", "Cake")) and beat_of(tab) == 0
  }
}

test "panning stops at the end of the timeline" {
  tab = open_phone(360, 740)
  choose_puzzle(tab, 9)
  zoom_fully(tab)
  tab.press_in("Pan the timeline", "end")
  dragon = tooth("B", "Dragon")
  expect tab.texts(css(".ruler span")).last() == "37"
    and is_in_view(tab, ".ruler span:last-of-type")
  expect span_of(tab, dragon) == (30, 35) and is_in_view(tab, dragon) and beat_of(tab) == 0

  panned = tab.bounding_box(css(".track"))
  tab.scroll_by(css("#timeline-frame"), 300.0, 0.0)
  expect tab.bounding_box(css(".track")) == panned
  tab.click("Whole timeline")
  expect is_in_view(tab, ".track") and last_beat_of(tab) == 37
}

test "a zoomed timeline follows a tooth that stretches it, and comes back with Undo" {
  tab = open_phone(360, 740)
  choose_puzzle(tab, 9)
  zoom_fully(tab)
  dragon = tooth("B", "Dragon")
  for end in [37, 39, 41] {
    tab.press_in(css(dragon), "shift+right")
    expect last_beat_of(tab) == end and span_of(tab, dragon) == (end - 5, end)
    expect is_in_view(tab, dragon)
  }

  for _ in 0..3 { tab.press("ctrl+z") }
  expect last_beat_of(tab) == 37 and is_in_view(tab, ".ruler span:last-of-type")
}

// The mouse on the timeline. Fingers are in touch.tests.
import test_tabs { css, open_tab, role, wait }
import ../helpers {
  beat_of, beat_width_of, choose_puzzle, commentary_of, drag_tooth, hold_tooth, labels_of, pull_to,
  record, scrub, span_of, spans_of, store_progress, tangled_beats, tickets_of, tooth, verdict_of,
}
import ../rules/samples { pause }

with test_tabs

test "a drag shows what it would do, and does it only on letting go" {
  tab = open_tab("/")
  cake = tooth("A", "Cake")
  hold_tooth(tab, cake)
  pull_to(tab, 10)
  expect commentary_of(tab) == "The cake would arrive on beat 10, with 1 pause and no tangles."
  expect span_of(tab, cake) == (10, 11) and spans_of(tab, ".going") == [(8, 8)]
  expect verdict_of(tab) == "1 tangle" and tickets_of(tab).is_empty()
  expect tab.stored(:local, "parades") is none

  tab.pointer_up()
  expect tickets_of(tab) == ["Cake, beat 8"] and span_of(tab, cake) == (10, 11)
  tab.reload()
  expect tab.is_visible(role(:img, "3 of 3 stars"))
}

test "a drag of exactly half a step changes nothing" {
  tab = open_tab("/")
  for width in [1280, 1033, 777, 360] {
    tab.resize(width, 900)
    drag_tooth(tab, tooth("A", "Cake"), 9)
    expect tab.is_disabled("Undo") and beat_of(tab) == 0
  }
}

test "a long drag is one step, and is rated only where it ends" {
  tab = open_tab("/")
  cake = tooth("A", "Cake")
  hold_tooth(tab, cake)
  for beat in [10, 12, 17] { pull_to(tab, beat) }
  expect commentary_of(tab)
    == "The cake would arrive on beat 14, with 3 pauses and no tangles. No pauses are left."
  tab.pointer_up()
  expect tickets_of(tab) == ["Cake, beat 8", "Cake, beat 10", "Cake, beat 12"]
  tab.click("Choose a puzzle")
  tab.click("Opening Day, 1 of 3 stars")
  tab.click("Undo")
  expect tickets_of(tab).is_empty() and tab.is_disabled("Undo")

  tab.click("Redo")
  drag_tooth(tab, cake, 10)
  expect tickets_of(tab) == ["Cake, beat 8"] and tab.is_visible(role(:img, "3 of 3 stars"))
}

test "a tooth pushes the one behind, which then can't go back" {
  tab = open_tab("/")
  choose_puzzle(tab, 3)
  drummers = tooth("A", "Drummers")
  drag_tooth(tab, drummers, 9)
  expect commentary_of(tab)
    == "The drummers can go no further. The group has no earlier pause of its own."
  drag_tooth(tab, tooth("A", "Drum major"), 12)
  expect span_of(tab, drummers).0 == 15 and tangled_beats(tab) == [16, 17, 32]

  tab.click("Pause the drummers")
  drag_tooth(tab, drummers, 9)
  expect tickets_of(tab) == ["Drum major, beat 9", "Drummers, beat 3"]
  expect span_of(tab, drummers).0 == 15
  expect commentary_of(tab)
    == "The drummers can go no further. The group is held up by the drum major."
  tab.click("Undo")
  expect tickets_of(tab) == ["Drum major, beat 9"]
  expect commentary_of(tab) == "The slower the parade, the longer its pauses last."
}

test "a drag at the second crossing leaves the first alone" {
  tab = open_tab("/")
  choose_puzzle(tab, 4)
  expect tangled_beats(tab) == [14, 15, 17, 21]
  drag_tooth(tab, tooth("B", "Drum major"), 16)
  expect span_of(tab, tooth("A", "Drum major")) == (6, 7) and tangled_beats(tab) == [17, 21]
  drag_tooth(tab, tooth("A", "Brass band"), 18)
  expect tab.is_visible(role(:img, "3 of 3 stars"))
}

test "dragging left takes back the pause on the latest beat, and not the last one given" {
  tab = open_tab("/")
  choose_puzzle(tab, 4)
  major = tooth("B", "Drum major")
  drag_tooth(tab, major, 16)
  tab.click("Pause the drum major")
  expect tickets_of(tab) == ["Drum major, beat 14", "Drum major, beat 2"]
  expect span_of(tab, major).0 == 18
  drag_tooth(tab, major, 16)
  expect tickets_of(tab) == ["Drum major, beat 2"] and tangled_beats(tab) == [9, 17, 21]
}

test "a group's two teeth at one crossing are dragged apart from each other" {
  tab = open_tab("/")
  choose_puzzle(tab, 7)
  (first, second) = (tooth("A", "Castle", ".upper"), tooth("A", "Castle", ":not(.upper)"))
  drag_tooth(tab, second, 62)
  expect tickets_of(tab) == ["Castle, beat 60"] and span_of(tab, first).0 == 36
  tab.click("Undo")
  drag_tooth(tab, first, 38)
  expect tickets_of(tab) == ["Castle, beat 36"] and span_of(tab, second).0 == 62
  expect tangled_beats(tab) == [45, 64, 65]
}

test "where teeth overlap, each half of the lane picks its own" {
  tab = open_tab("/")
  (width, middle) = (beat_width_of(tab), tab.bounding_box(css(".lane")).height / 2.0)
  for (y, name) in [(middle - 2.0, "The brass band"), (middle + 2.0, "The cake")] {
    tab.point_at(css(".lane"), 8.5 * width, y)
    tab.pointer_down()
    pull_to(tab, 10)
    expect commentary_of(tab).starts_with("{name} would arrive")
    tab.press("escape")
    tab.pointer_up()
  }
}

test "a drag stops Play, and leaves the playhead where it is" {
  tab = open_tab("/")
  scrub(tab, 3)
  tab.click("Play")
  wait(700ms)
  drag_tooth(tab, tooth("A", "Ducks"), 13)
  wait(2s)
  expect beat_of(tab) == 5 and tickets_of(tab) == ["Ducks, beat 12"]
}

type Interruption = escape | undo_and_redo | other_tab | frozen_tab | other_puzzle | help

test "a drag that's interrupted changes nothing, however the pointer goes on" {
  set_time_limit(120s)
  tab = open_tab("/")
  tab.click("Pause the ducks")
  hold_tooth(tab, tooth("A", "Cake"))
  pull_to(tab, 10)

  interruption = Interruption.all[each(0..Interruption.all.size)]
  whale = record("Opening Day", pauses: [pause(1, 0, 2)])
  match interruption {
    :escape => tab.press("escape")
    :undo_and_redo => for key in ["ctrl+z", "ctrl+shift+z"] { tab.press(key) }
    :other_tab => store_progress(tab, [whale])
    :frozen_tab => store_progress(tab, [whale], is_heard: false)
    :other_puzzle => for name in ["Market Day", "Opening Day"] {
      tab.press_in("Choose a puzzle", "enter")
      tab.press_in("{name}, 0 of 3 stars", "enter")
    }
    :help => for key in ["?", "escape"] { tab.press(key) }
  }

  pull_to(tab, 12)
  tab.pointer_up()
  expect tickets_of(tab)
    == [if interruption is :other_tab | :frozen_tab { "Whale, beat 2" } else { "Ducks, beat 1" }]
  expect span_of(tab, tooth("A", "Cake")) == (8, 9) and beat_of(tab) == 0
  tab.click("Choose a puzzle")
  expect labels_of(tab, ".puzzle")[0] == "Opening Day, 0 of 3 stars"
}

test "scrubbing goes on through Escape and a change of pauses, until the button is released" {
  tab = open_tab("/")
  tab.click("Pause the ducks")
  tab.point_at(css(".ruler"), 2.5 * beat_width_of(tab), 10.0)
  tab.pointer_down()
  tab.press("escape")
  pull_to(tab, 6)
  expect beat_of(tab) == 6 and tickets_of(tab) == ["Ducks, beat 1"]
  tab.press("ctrl+z")
  pull_to(tab, 9)
  expect beat_of(tab) == 9 and tickets_of(tab).is_empty()
  tab.pointer_up()
  pull_to(tab, 12)
  expect beat_of(tab) == 9
}

test "a drag that the browser cancels lets go of the playhead" {
  tab = open_tab("/")
  width = beat_width_of(tab)
  tab.point_at(css(".track"), 2.5 * width, 10.0)
  tab.pointer_down()
  tab.fire_event(css(".track"), "pointercancel")
  tab.point_at(css(".track"), 9.5 * width, 10.0)
  expect beat_of(tab) == 2
}

test "dragging along the ruler past its right end gives the last beat" {
  tab = open_tab("/")
  tab.point_at(css(".ruler"), 3.0, 10.0)
  tab.pointer_down()
  tab.point_at(css(".ruler"), tab.bounding_box(css(".ruler")).width + 60.0, 10.0)
  expect beat_of(tab) == 15
}

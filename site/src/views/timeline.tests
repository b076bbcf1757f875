import test_tabs { css, open_tab, role, wait }
import ../helpers {
  beat_of, choose_puzzle, commentary_of, drag_tooth, labels_of, lane, last_beat_of, span_of,
  spans_of, tickets_of, tooth, verdict_of,
}

with test_tabs

test "the timeline says when each group is on the crossing, and marks the tangle" {
  tab = open_tab("/")
  expect labels_of(tab, ".upper > .tooth")
    == ["Drum major, from beat 3 to 3", "Brass band, from beat 7 to 8", "Ducks, from beat 12 to 13"]
  expect labels_of(tab, ".comb:not(.upper) > .tooth")
    == ["Whale, from beat 4 to 5", "Cake, from beat 8 to 9"]
  expect labels_of(tab, ".tangle") == ["Beat 8: Brass band and Cake tangle"]
}

test "the marks and the playhead line up with the beats under the pointer" {
  tab = open_tab("/")
  track = tab.bounding_box(css(".track"))
  mark = tab.bounding_box(css(".tangle"))
  cake = tab.bounding_box(css(".tooth[aria-label^=Cake]"))
  expect (cake.x - mark.x).abs() < 1.0 and (cake.width - 2.0 * mark.width).abs() < 1.0

  tab.point_at(css(".track"), 3.0, 10.0)
  tab.pointer_down()
  tab.point_at(css(".track"), mark.x - track.x + mark.width - 2.0, 10.0)
  expect beat_of(tab) == 8
  expect (tab.bounding_box(css(".playhead")).x - mark.x).abs() < 1.0

  tab.pointer_up()
  tab.point_at(css(".track"), 3.0, 10.0)
  expect beat_of(tab) == 8
}

test "each lane has its own crossing's teeth and tangles" {
  tab = open_tab("/")
  choose_puzzle(tab, 4)
  (a, b) = (lane("A"), lane("B"))
  expect labels_of(tab, "{a} .upper > .tooth")[0] == "Ducks, from beat 3 to 4"
  expect labels_of(tab, "{b} .upper > .tooth")[0] == "Ducks, from beat 7 to 8"
  expect labels_of(tab, "{a} .tangle") == ["Beat 17: Brass band and Castle tangle"]
  expect labels_of(tab, "{b} .tangle") == [
    "Beat 14: Big band and Drum major tangle",
    "Beat 15: Big band and Drum major tangle",
    "Beat 21: Brass band and Whale tangle",
  ]
  expect verdict_of(tab) == "4 tangles"
}

test "with no pauses, each timeline has two empty beats after its last tooth" {
  set_time_limit(120s)
  tab = open_tab("/")
  for index, end in [15, 23, 39, 27, 33, 70, 71, 73, 37, 85, 52, 61] {
    choose_puzzle(tab, index + 1)
    expect last_beat_of(tab) == end and spans_of(tab, ".tooth").map(it => it.1).max() == end - 2
  }
}

test "the beats up to the end fill the timeline's width" {
  tab = open_tab("/")
  width = tab.bounding_box(css(".track")).width
  choose_puzzle(tab, 12)
  expect tab.bounding_box(css(".track")).width == width
  expect (tab.bounding_box(css(".playhead")).width * 62.0 - width).abs() < 1.0
  expect span_of(tab, tooth("C", "Dragon")) == (51, 59)
  expect ["A", "B", "C", "D"].map(it => spans_of(tab, "{lane(it)} .mark").map(span => span.0))
    == [[7, 11], [15, 19], [34, 35], [19, 20]]
}

test "the end holds still while the last tooth moves into the empty beats" {
  tab = open_tab("/")
  choose_puzzle(tab, 2)
  expect span_of(tab, tooth("A", "Big band")) == (19, 21) and last_beat_of(tab) == 23
  drag_tooth(tab, tooth("A", "Big band"), 20)
  expect span_of(tab, tooth("A", "Big band")) == (20, 22) and last_beat_of(tab) == 23
  drag_tooth(tab, tooth("A", "Elephant"), 12)
  expect tab.is_visible(role(:img, "3 of 3 stars")) and last_beat_of(tab) == 23
  tab.reload()
  expect tab.is_visible(role(:img, "3 of 3 stars")) and last_beat_of(tab) == 23
}

test "a drag or a move by key may give a pause past the end" {
  tab = open_tab("/")
  choose_puzzle(tab, 12)
  dragon = tooth("C", "Dragon")
  if each(false, true) {
    drag_tooth(tab, dragon, 66)
  } else {
    for _ in 0..5 { tab.press_in(css(dragon), "shift+right") }
  }

  expect tickets_of(tab).last() == "Dragon, beat 63" and last_beat_of(tab) == 74
}

test "tangles that pauses push past the end are marked, and can be played, visited and undone" {
  tab = open_tab("/")
  choose_puzzle(tab, 5)
  for (name, end) in [("Train", 33), ("Whale", 33), ("Train", 35), ("Whale", 35)] {
    tab.press_in(css(tooth("B", name)), "shift+right")
    expect last_beat_of(tab) == end
  }

  tab.reload()
  expect spans_of(tab, "{lane("B")} .tangle").map(it => it.0).filter(it => it > 30) == [33, 34, 35]
  tab.type("Beat", "33")
  tab.click("Next tangle")
  expect beat_of(tab) == 34 and commentary_of(tab) == "At B, the train and the whale are tangled."
  tab.click("Play")
  wait(2s)
  expect beat_of(tab) == 35

  drag_tooth(tab, tooth("B", "Whale"), 27)
  drag_tooth(tab, tooth("B", "Train"), 28)
  expect tickets_of(tab).is_empty() and last_beat_of(tab) == 33 and beat_of(tab) == 33
}

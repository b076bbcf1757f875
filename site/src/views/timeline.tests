import random
import test_tabs { css, open_tab }
import ../helpers { beat_of, labels_of, choose_puzzle, verdict_of }

with test_tabs

test "the timeline says when each group is on the crossing, and marks the tangle" {
  tab = open_tab("/")
  expect labels_of(tab, ".upper > .tooth")
    == ["Drum major, from beat 3 to 3", "Brass band, from beat 7 to 8", "Ducks, from beat 12 to 13"]
  expect labels_of(tab, ".comb:not(.upper) > .tooth")
    == ["Whale, from beat 4 to 5", "Cake, from beat 8 to 9"]
  expect labels_of(tab, ".tangle") == ["Beat 8: Brass band and Cake tangle"]
}

test "the marks and the playhead line up with the beats under the pointer" {
  tab = open_tab("/")
  track = tab.bounding_box(css(".track"))
  mark = tab.bounding_box(css(".tangle"))
  cake = tab.bounding_box(css(".tooth[aria-label^=Cake]"))
  expect (cake.x - mark.x).abs() < 1.0 and (cake.width - 2.0 * mark.width).abs() < 1.0

  tab.point_at(css(".track"), 3.0, 10.0)
  tab.pointer_down()
  tab.point_at(css(".track"), mark.x - track.x + mark.width - 2.0, 10.0)
  expect beat_of(tab) == 8
  expect (tab.bounding_box(css(".playhead")).x - mark.x).abs() < 1.0

  tab.pointer_up()
  tab.point_at(css(".track"), 3.0, 10.0)
  expect beat_of(tab) == 8
}

test "each lane has its own crossing's teeth and tangles" {
  tab = open_tab("/")
  choose_puzzle(tab, 4)
  (a, b) = ("[aria-label='Crossing A']", "[aria-label='Crossing B']")
  expect labels_of(tab, "{a} .upper > .tooth")[0] == "Ducks, from beat 3 to 4"
  expect labels_of(tab, "{b} .upper > .tooth")[0] == "Ducks, from beat 7 to 8"
  expect labels_of(tab, "{a} .tangle") == ["Beat 17: Brass band and Castle tangle"]
  expect labels_of(tab, "{b} .tangle") == [
    "Beat 14: Big band and Drum major tangle",
    "Beat 15: Big band and Drum major tangle",
    "Beat 21: Brass band and Whale tangle",
  ]
  expect verdict_of(tab) == "4 tangles"
}

test "a drag that the browser cancels lets go of the playhead" {
  tab = open_tab("/")
  width = tab.bounding_box(css(".track")).width
  tab.point_at(css(".track"), width * 2.5 / 18.0, 10.0)
  tab.pointer_down()
  tab.fire_event(css(".track"), "pointercancel")
  tab.point_at(css(".track"), width * 9.5 / 18.0, 10.0)
  expect beat_of(tab) == 2
}

test "a second finger doesn't take the playhead from the one that's dragging it" {
  tab = open_tab("/")
  beat_width = tab.bounding_box(css(".track")).width / 18.0
  tab.finger_down(css(".track"), 2.5 * beat_width, 50.0)
  tab.finger_down(css(".track"), 12.5 * beat_width, 50.0, finger: 2)
  expect beat_of(tab) == 2
  tab.finger_up(finger: 2)
  tab.finger_move(css(".track"), 6.5 * beat_width, 50.0)
  expect beat_of(tab) == 6
}

test "the playhead follows one finger until that's lifted, whatever the others do" {
  set_time_limit(120s)
  tab = open_tab("/")
  beat_width = tab.bounding_box(css(".track")).width / 18.0
  var dice = random.new(each(1, 2))
  var down = Set<Int>(), leader: Int? = none, expected = 0
  for _ in 0..40 {
    (finger, beat) = (1 + dice.below(3), dice.below(18))
    x = (F64(beat) + 0.5) * beat_width
    if down.add(finger) {
      tab.finger_down(css(".track"), x, 10.0, finger: finger)
      if leader is none { leader = finger }
    } else if dice.below(2) == 0 {
      tab.finger_move(css(".track"), x, 10.0, finger: finger)
    } else {
      tab.finger_up(finger: finger)
      down.swap_remove(finger)
      if leader == finger { leader = none }
    }

    if leader == finger { expected = beat }
    expect beat_of(tab) == expected
  }
}

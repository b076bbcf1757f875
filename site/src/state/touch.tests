// Fingers on the timeline, which scroll the page, or move the playhead or a tooth. The mouse's
// gestures are in dragging.tests.
import random
import test_tabs { BrowserTab, css, open_tab, wait }
import ../helpers {
  beat_of, beat_width_of, choose_puzzle, commentary_of, is_in_view, lane, last_beat_of, open_phone,
  scrub, spans_of, tangled_beats, tickets_of, tooth, zoom_fully,
}

with test_tabs

fn open_slow_waltz() -> BrowserTab {
  tab = open_phone(360, 740)
  choose_puzzle(tab, 10)
  scrub(tab, 20)
  tab
}

fn top_of_page(tab: BrowserTab) -> F64 { tab.bounding_box(css(".page")).y }

test "a swipe up from a lane or the ruler scrolls the page, and leaves the playhead and Play alone" {
  set_time_limit(120s)
  tab = open_slow_waltz()
  (start, plays) = (css(each(lane("A"), ".ruler")), each(false, true))
  if plays { tab.tap("Play") }
  (x, top) = (83.5 * beat_width_of(tab), top_of_page(tab))
  tab.finger_down(start, x, 15.0)
  tab.finger_move(start, x, 15.0 - 130.0)
  tab.finger_up()
  expect top_of_page(tab) < top - 50.0 and beat_of(tab) == 20
  if plays {
    wait(1s)
    expect tab.is_visible("Stop") and beat_of(tab) == 25
  } else {
    tab.tap("Pause the brass band")
    expect tickets_of(tab) == ["Brass band, beat 21"]
  }
}

test "a tap moves the playhead, a sideways drag scrubs, and both stop Play" {
  tab = open_slow_waltz()
  width = beat_width_of(tab)
  tab.tap("Play")
  tab.finger_down(css(lane("A")), 80.5 * width, 15.0)
  tab.finger_up()
  expect beat_of(tab) == 80 and tab.is_visible("Play")

  tab.tap("Play")
  tab.finger_down(css(".ruler"), 10.5 * width, 15.0)
  for beat in [15, 25, 11, 40] {
    tab.finger_move(css(".ruler"), (F64(beat) + 0.5) * width, 15.0)
    expect beat_of(tab) == beat and tab.is_visible("Play")
  }

  tab.finger_up()
  expect beat_of(tab) == 40
}

test "a tap that wobbles goes to the beat that was pressed, and a short drag to where it ends" {
  tab = open_slow_waltz()
  width = beat_width_of(tab)
  for (beats, expected) in [(1.0, 80), (-3.0, 77)] {
    tab.finger_down(css(".ruler"), 80.5 * width, 15.0)
    tab.finger_move(css(".ruler"), (80.5 + beats) * width, 17.0)
    tab.finger_up()
    expect beat_of(tab) == expected
  }
}

// The playhead, whether it's playing, and the pauses.
fn state_of(tab: BrowserTab) -> (Int, Bool, List<Text>) {
  (beat_of(tab), tab.is_visible("Stop"), tickets_of(tab))
}

test "wherever a touch starts and however it slants, one that scrolls the page changes nothing" {
  set_time_limit(240s)
  (seed, is_zoomed) = each((1, false), (2, true))
  tab = open_slow_waltz()
  if is_zoomed { zoom_fully(tab) }
  var dice = random.new(seed), scrolls = 0
  for _ in 0..30 {
    tab.type("Beat", "{dice.below(80)}")
    if dice.chance(0.5) { tab.press("p") }
    part = css(
      [
        "#timeline-frame", "#timeline-frame", "#timeline-frame", ".stage", ".team-blue .groups",
      ][dice.below(5)]
    )
    box = tab.bounding_box(part)
    (x, y) = (box.width * (0.02 + 0.94 * dice.float()), box.height * (0.05 + 0.9 * dice.float()))
    before = state_of(tab)
    tab.finger_down(part, x, y)
    top = top_of_page(tab)
    var states = [state_of(tab)].list()

    // A thumb often rolls sideways a little as it lands.
    tab.finger_move(part, x + F64(dice.between(-12, 12)), y)
    states.push(state_of(tab))
    tab.finger_move(
      part,
      (x + F64(dice.between(-90, 90))).clamp(0.0, box.width),
      y + if tab.bounding_box(part).y + y < 370.0 { 80.0 } else { -80.0 },
    )
    states.push(state_of(tab))
    tab.finger_up()
    states.push(state_of(tab))
    if top_of_page(tab) != top {
      expect states.all(it => it == before)
      scrolls += 1
    }

    if not tickets_of(tab).is_empty() { tab.press("ctrl+z") }
  }

  expect scrolls >= 10
}

test "on a phone, a finger can scrub and then pause a group, after a change of puzzle" {
  tab = open_phone(360, 740)
  for number in [12, 1] { choose_puzzle(tab, number) }
  width = beat_width_of(tab)
  tab.finger_down(css(".track"), 0.5 * width, 50.0)
  tab.finger_move(css(".track"), 6.5 * width, 50.0)
  tab.finger_up()
  tab.tap("Pause the whale")
  expect tickets_of(tab) == ["Whale, beat 8"]
  expect tab.count(css(".ghost-tooth")) == 0
}

test "a tap on a tooth only moves the playhead, and a lane's empty parts scrub" {
  tab = open_tab("/")
  width = beat_width_of(tab)
  tab.finger_down(css(".lane"), 9.5 * width, 60.0)
  tab.finger_move(css(".lane"), 9.5 * width + 3.0, 60.0)
  expect beat_of(tab) == 0
  tab.finger_up()
  expect beat_of(tab) == 9

  // This starts under the drum major's tooth, and ends on the cake's.
  tab.finger_down(css(".lane"), 3.5 * width, 64.0)
  tab.finger_move(css(".lane"), 8.5 * width, 64.0)
  tab.finger_up()
  expect beat_of(tab) == 8 and tab.is_disabled("Undo")
}

test "on a phone, a finger zooms in, pans to a tooth and drags it" {
  tab = open_phone(360, 740)
  choose_puzzle(tab, 10)
  for _ in 0..3 { tab.tap("Zoom in") }

  // The thumb is 40 pixels wide, and beat 31.5 is about two fifths of the way along.
  travel = tab.bounding_box("Pan the timeline").width - 40.0
  tab.finger_down("Pan the timeline", 20.0, 14.0)
  tab.finger_move("Pan the timeline", 20.0 + travel * 0.41, 14.0)
  tab.finger_up()
  train = tooth("A", "Train")
  expect is_in_view(tab, train) and beat_of(tab) == 0

  tab.finger_down(css(train), 16.0, 35.0)
  tab.finger_move(css(".track"), 36.5 * beat_width_of(tab), 70.0)
  expect spans_of(tab, ".going").map(it => it.0) == [32, 33, 34, 35]
  expect spans_of(tab, ".coming").map(it => it.0) == [42, 43]
  expect commentary_of(tab) == "The train would arrive on beat 36, with 1 pause and 8 tangles."
  tab.finger_up()
  expect tickets_of(tab) == ["Train, beat 32"]
  expect tangled_beats(tab) == [21, 22, 23, 42, 43, 56, 66, 67]
}

test "a second finger is ignored, and an interrupted touch cancels the drag" {
  tab = open_tab("/")
  width = beat_width_of(tab)
  tab.finger_down(css(".lane"), 12.5 * width, 20.0)
  tab.finger_move(css(".lane"), 13.5 * width, 20.0)
  for beat in [1.5, 9.5] {
    tab.finger_down(css(".lane"), beat * width, 60.0, finger: 2)
    tab.finger_move(css(".lane"), 11.5 * width, 60.0, finger: 2)
    tab.finger_up(finger: 2)
  }

  expect commentary_of(tab) == "The ducks would arrive on beat 13, with 1 pause and 1 tangle."
  is_interrupted = each(false, true)
  if is_interrupted { tab.cancel_touch() } else { tab.finger_up() }
  expect tickets_of(tab).join("") == if is_interrupted { "" } else { "Ducks, beat 12" }
  expect beat_of(tab) == 0 and tab.count(css(".ghost-tooth")) == 0
}

test "a second finger doesn't take the playhead from the one that's dragging it" {
  tab = open_tab("/")
  beat_width = beat_width_of(tab)
  tab.finger_down(css(".track"), 1.5 * beat_width, 50.0)
  tab.finger_move(css(".track"), 2.5 * beat_width, 50.0)
  tab.finger_down(css(".track"), 12.5 * beat_width, 50.0, finger: 2)
  expect beat_of(tab) == 2
  tab.finger_up(finger: 2)
  tab.finger_move(css(".track"), 6.5 * beat_width, 50.0)
  expect beat_of(tab) == 6
}

test "the playhead follows one finger until that's lifted, whatever the others do" {
  set_time_limit(120s)
  tab = open_tab("/")
  beat_width = beat_width_of(tab)
  var dice = random.new(each(1, 2))
  var down = Set<Int>(), leader: Int? = none, expected = 0

  // The leader's beat, until it's known to be a tap or a drag.
  var landed_on: Int? = none
  for _ in 0..40 {
    (finger, beat) = (1 + dice.below(3), dice.below(last_beat_of(tab) + 1))
    x = (F64(beat) + 0.5) * beat_width
    if down.add(finger) {
      tab.finger_down(css(".track"), x, 10.0, finger: finger)
      if leader is none {
        leader = finger
        landed_on = beat
      }
    } else if dice.below(2) == 0 {
      tab.finger_move(css(".track"), x, 10.0, finger: finger)
      if leader == finger and landed_on != beat {
        expected = beat
        landed_on = none
      }
    } else {
      tab.finger_up(finger: finger)
      down.swap_remove(finger)
      if leader == finger {
        expected = landed_on else expected
        leader = none
      }
    }

    expect beat_of(tab) == expected
  }
}

// A finger on the timeline either scrolls the page or moves the playhead.
import random
import test_tabs { BrowserTab, css, wait }
import ../helpers {
  beat_of, beat_width_of, choose_puzzle, lane, open_phone, scrub, tickets_of, zoom_fully,
}

with test_tabs

fn open_slow_waltz() -> BrowserTab {
  tab = open_phone(360, 740)
  choose_puzzle(tab, 10)
  scrub(tab, 20)
  tab
}

fn top_of_page(tab: BrowserTab) -> F64 { tab.bounding_box(css(".page")).y }

test "a swipe up from a lane or the ruler scrolls the page, and leaves the playhead and Play alone" {
  set_time_limit(120s)
  tab = open_slow_waltz()
  (start, plays) = (css(each(lane("A"), ".ruler")), each(false, true))
  if plays { tab.tap("Play") }
  (x, top) = (83.5 * beat_width_of(tab), top_of_page(tab))
  tab.finger_down(start, x, 15.0)
  tab.finger_move(start, x, 15.0 - 130.0)
  tab.finger_up()
  expect top_of_page(tab) < top - 50.0 and beat_of(tab) == 20
  if plays {
    wait(1s)
    expect tab.is_visible("Stop") and beat_of(tab) == 25
  } else {
    tab.tap("Pause the brass band")
    expect tickets_of(tab) == ["Brass band, beat 21"]
  }
}

test "a tap moves the playhead, a sideways drag scrubs, and both stop Play" {
  tab = open_slow_waltz()
  width = beat_width_of(tab)
  tab.tap("Play")
  tab.finger_down(css(lane("A")), 80.5 * width, 15.0)
  tab.finger_up()
  expect beat_of(tab) == 80 and tab.is_visible("Play")

  tab.tap("Play")
  tab.finger_down(css(".ruler"), 10.5 * width, 15.0)
  for beat in [15, 25, 11, 40] {
    tab.finger_move(css(".ruler"), (F64(beat) + 0.5) * width, 15.0)
    expect beat_of(tab) == beat and tab.is_visible("Play")
  }

  tab.finger_up()
  expect beat_of(tab) == 40
}

test "a tap that wobbles goes to the beat that was pressed, and a short drag to where it ends" {
  tab = open_slow_waltz()
  width = beat_width_of(tab)
  for (beats, expected) in [(1.0, 80), (-3.0, 77)] {
    tab.finger_down(css(".ruler"), 80.5 * width, 15.0)
    tab.finger_move(css(".ruler"), (80.5 + beats) * width, 17.0)
    tab.finger_up()
    expect beat_of(tab) == expected
  }
}

// The playhead, whether it's playing, and the pauses.
fn state_of(tab: BrowserTab) -> (Int, Bool, List<Text>) {
  (beat_of(tab), tab.is_visible("Stop"), tickets_of(tab))
}

test "wherever a touch starts and however it slants, one that scrolls the page changes nothing" {
  set_time_limit(240s)
  (seed, is_zoomed) = each((1, false), (2, true))
  tab = open_slow_waltz()
  if is_zoomed { zoom_fully(tab) }
  var dice = random.new(seed), scrolls = 0
  for _ in 0..30 {
    tab.type("Beat", "{dice.below(80)}")
    if dice.chance(0.5) { tab.press("p") }
    part = css(
      [
        "#timeline-frame", "#timeline-frame", "#timeline-frame", ".stage", ".team-blue .groups",
      ][dice.below(5)]
    )
    box = tab.bounding_box(part)
    (x, y) = (box.width * (0.02 + 0.94 * dice.float()), box.height * (0.05 + 0.9 * dice.float()))
    before = state_of(tab)
    tab.finger_down(part, x, y)
    top = top_of_page(tab)
    var states = [state_of(tab)].list()

    // A thumb often rolls sideways a little as it lands.
    tab.finger_move(part, x + F64(dice.between(-12, 12)), y)
    states.push(state_of(tab))
    tab.finger_move(
      part,
      (x + F64(dice.between(-90, 90))).clamp(0.0, box.width),
      y + if tab.bounding_box(part).y + y < 370.0 { 80.0 } else { -80.0 },
    )
    states.push(state_of(tab))
    tab.finger_up()
    states.push(state_of(tab))
    if top_of_page(tab) != top {
      expect states.all(it => it == before)
      scrolls += 1
    }

    if not tickets_of(tab).is_empty() { tab.press("ctrl+z") }
  }

  expect scrolls >= 10
}

import test_tabs { css, open_tab, role }
import ./helpers {
  beat_of, choose_puzzle, commentary_of, hold_tooth, open_phone, pull_to, span_of, tickets_of,
  tooth, verdict_of,
}

with test_tabs

test "README.md's way to win Opening Day runs as it's shown" {
  tab = open_tab("/")
  expect tab.is_visible("Opening Day") and verdict_of(tab) == "1 tangle"
  tab.press("t")
  expect beat_of(tab) == 8
  expect commentary_of(tab) == "At A, the brass band and the cake are tangled."

  cake = tooth("A", "Cake", side: ".team-gold")
  expect span_of(tab, cake) == (8, 9)
  hold_tooth(tab, cake)
  pull_to(tab, 10)
  expect commentary_of(tab) == "The cake would arrive on beat 10, with 1 pause and no tangles."
  tab.pointer_up()
  expect tickets_of(tab) == ["Cake, beat 8"] and verdict_of(tab) == "All clear!"
  expect tab.is_visible(role(:img, "3 of 3 stars"))
  tab.click(css("button", text: "Next"))
  expect tab.is_visible("Market Day")
}

test "turning the sound off is remembered" {
  tab = open_tab("/")
  expect tab.attribute("Sound", "aria-pressed") == "true"
  tab.click("Sound")
  tab.reload()
  expect tab.attribute("Sound", "aria-pressed") == "false"
}

test "the fullest puzzles fit a phone" {
  tab = open_phone(360, 740)
  for number in [6, 10, 12] {
    choose_puzzle(tab, number)
    expect not tab.overflows_horizontally(css("html"))
  }
}

test "on a phone that's sideways, the town, Play and the timeline are in sight together" {
  set_time_limit(120s)
  tab = open_phone(844, 390)
  for number in 1..=12 {
    choose_puzzle(tab, number)
    parts = tab.bounding_boxes(css(".masthead, .stage, .play, .timeline, .zoom-bar"))
    expect parts.size == 5
    for part in parts {
      expect 0.0 <= part.x and part.x + part.width <= 844.0
      expect 0.0 <= part.y and part.y + part.height <= 390.0
      expect parts.count(it => it.overlaps(part)) == 1
    }

    expect parts[1].width >= 350.0 and parts[1].height >= 190.0
  }
}

test "the roster gives each parade's tempo and groups" {
  tab = open_tab("/")
  expect tab.texts(css(".parade h3")) == ["Blue", "Gold"]
  expect tab.texts(css(".parade small")) == ["steps on every beat", "steps every 2 beats"]
  expect tab.texts(css(".team-gold .groups button")) == ["Whale", "Cake"]
  expect tab.is_visible("Three stars for 1 pause.")
  for lit in [0, 1] {
    tab.click("Next beat")
    expect tab.count(css(".team-gold .metronome .lit:first-child")) == lit
  }
}

test "random clicking never breaks the page" {
  set_time_limit(240s)
  tab = open_tab("/")
  choose_puzzle(tab, each(1, 7, 12))
  tab.run_random_steps(60)
}

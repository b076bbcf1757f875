import random
import test_tabs { css, open_tab, wait }
import ../helpers {
  beat_of, choose_puzzle, labels_of, last_beat_of, record, spans_of, store_progress, tickets_of,
  verdict_of,
}
import ../rules/samples { pause }

with test_tabs

test "Next opens a fresh puzzle, stopped at its start, with nothing to undo" {
  tab = open_tab("/")
  tab.click("Pause the cake")
  wait(1s)
  tab.click("Next puzzle")
  wait(1s)
  expect tab.is_visible("Market Day") and beat_of(tab) == 0
  expect tickets_of(tab).is_empty() and tab.is_disabled("Undo") and tab.is_visible("0 of 4")
}

test "each puzzle's pauses and best stars outlast a reload" {
  tab = open_tab("/")
  tab.click("Pause the cake")
  tab.click("Pause the ducks")
  choose_puzzle(tab, 2)
  tab.click("Pause the rocket")
  tab.click("Pause the flags")
  tab.click("Undo")
  tab.reload()
  expect tickets_of(tab) == ["Rocket, beat 2"]

  tab.click("Choose a puzzle")
  expect tab.is_visible("3 of 36 stars")
  expect labels_of(tab, ".puzzle")[..2] == ["Opening Day, 3 of 3 stars", "Market Day, 0 of 3 stars"]
  tab.click("Opening Day, 3 of 3 stars")
  expect tickets_of(tab) == ["Cake, beat 2", "Ducks, beat 1"]
}

test "a pause that's redone is saved" {
  tab = open_tab("/")
  for button in ["Pause the whale", "Undo", "Redo"] { tab.click(button) }
  tab.reload()
  expect tickets_of(tab) == ["Whale, beat 2"]
}

test "a reload opens the puzzle that was last chosen in any tab" {
  (first, second) = (open_tab("/"), open_tab("/"))
  choose_puzzle(first, 2)
  choose_puzzle(second, 10)
  first.reload()
  expect first.texts(css(".current b")) == ["Slow Waltz"]
}

test "two tabs keep each other's stars" {
  (first, second) = (open_tab("/"), open_tab("/"))
  first.click("Pause the cake")
  second.click("Pause the ducks")
  choose_puzzle(first, 2)
  first.click("Pause the big band")
  second.click("Undo")
  first.click("Pause the elephant")
  second.click("Choose a puzzle")
  expect second.is_visible("6 of 36 stars")
}

test "of two tabs on one puzzle, the best stars are kept, and the pauses of both" {
  (first, second) = (open_tab("/"), open_tab("/"))
  first.click("Pause the cake")
  second.click("Pause the ducks")
  first.reload()
  expect tickets_of(first) == ["Cake, beat 2", "Ducks, beat 1"]
  first.click("Choose a puzzle")
  expect first.is_visible("Opening Day, 3 of 3 stars")
}

test "Undo in one tab doesn't erase an answer that was found in another" {
  (first, second) = (open_tab("/"), open_tab("/"))
  first.click("Pause the ducks")
  second.click("Pause the cake")
  first.press("ctrl+z")
  second.reload()
  expect tickets_of(second) == ["Ducks, beat 1", "Cake, beat 2"]
}

test "another tab's work on another puzzle leaves Undo alone" {
  tab = open_tab("/")
  tab.click("Pause the ducks")
  ducks = record("Opening Day", pauses: [pause(0, 2, 1)])
  expect tab.stored(:local, "parades") is not none
  store_progress(tab, [record("Clockwork", stars: 2), ducks])
  tab.click("Undo")
  tab.click("Choose a puzzle")
  expect tickets_of(tab).is_empty() and tab.is_visible("2 of 36 stars")
}

test "a tab that was frozen shows the pauses that it missed, and doesn't save over them" {
  tab = open_tab("/")
  for button in ["Pause the ducks", "Pause the whale", "Undo"] { tab.click(button) }
  cake = record("Opening Day", stars: 3, pauses: [pause(1, 1, 2)])
  store_progress(tab, [cake], is_heard: false)
  tab.click(
    each(
      "Pause the whale",
      "Take back: Ducks, beat 1",
      "Later: Ducks, beat 1",
      "Clear all pauses",
      "Undo",
      "Redo",
    )
  )
  expect tickets_of(tab) == ["Cake, beat 2"]
  tab.reload()
  expect tickets_of(tab) == ["Cake, beat 2"]
}

test "a tab that was frozen opens a puzzle as another tab left it" {
  tab = open_tab("/")
  store_progress(tab, [record("Market Day", pauses: [pause(1, 0, 2)])], is_heard: false)
  choose_puzzle(tab, 2)
  expect tickets_of(tab) == ["Rocket, beat 2"]
}

test "if the storage is full, the player is told, and keeps the pauses for this visit" {
  tab = open_tab("/")
  tab.set_storage_full(true)
  for name in ["ducks", "cake"] { tab.click("Pause the {name}") }
  expect tab.has_text(css("body"), "couldn't be saved")
  for number in [2, 1] { choose_puzzle(tab, number) }
  expect tickets_of(tab) == ["Ducks, beat 1", "Cake, beat 2"]
}

type Deed = pause_ducks | pause_cake | undo | redo | take_back | look_elsewhere

// Two tabs are slow to open, so this draws a few long sessions and not many short ones.
test "two tabs on one puzzle show the same pauses, and a new one keeps all the rest" {
  set_time_limit(120s)
  (first, second) = (open_tab("/"), open_tab("/"))
  var dice = random.new(each(1, 2))
  for _ in 0..30 {
    deed = Deed.all[dice.below(Deed.all.size)]
    (tab, other) = if dice.below(2) == 0 { (first, second) } else { (second, first) }
    before = tickets_of(other)
    match deed {
      :pause_ducks => tab.click("Pause the ducks")
      :pause_cake => tab.click("Pause the cake")
      :undo => tab.press("ctrl+z")
      :redo => tab.press("ctrl+shift+z")
      :take_back => if not before.is_empty() { tab.click("Take back: {before[0]}") }
      :look_elsewhere => for number in [2, 1] { choose_puzzle(tab, number) }
    }

    after = tickets_of(tab)
    expect tickets_of(other) == after
    expect before.count(it => not after.has(it))
      <= if deed is :undo | :redo | :take_back { 1 } else { 0 }
  }
}

test "a pause that's moved to the very end of the timeline is saved there" {
  tab = open_tab("/")
  tab.type("Beat", "13")
  tab.click("Pause the ducks")
  tab.click("Later: Ducks, beat 14")
  expect tab.is_disabled("Later: Ducks, beat 15")
  tab.reload()
  expect tickets_of(tab) == ["Ducks, beat 15"]
}

test "stars and pauses that were saved when the timeline was longer are all kept" {
  tab = open_tab("/")
  store_progress(tab, [record("Opening Day", stars: 3, pauses: [pause(1, 1, 8), pause(0, 2, 17)])])
  tab.reload()
  expect tickets_of(tab) == ["Cake, beat 8", "Ducks, beat 17"] and verdict_of(tab) == "All clear!"
  expect spans_of(tab, ".flag") == [(8, 8), (17, 17)] and last_beat_of(tab) == 17
  tab.click("Choose a puzzle")
  tab.click("Opening Day, 3 of 3 stars")
  tab.click("Take back: Ducks, beat 17")
  expect last_beat_of(tab) == 15
}

test "damaged progress doesn't stop the page" {
  tab = open_tab("/")
  damaged = record("Opening Day", pauses: [pause(7, 0, 2), pause(1, 1, 2)])
  store_progress(tab, [damaged], open_puzzle: "Gone")
  tab.reload()
  expect tickets_of(tab) == ["Cake, beat 2"]
  tab.store(:local, "parades", "not JSON")
  tab.reload()
  expect tickets_of(tab).is_empty() and verdict_of(tab) == "1 tangle"
}

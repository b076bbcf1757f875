import test_tabs { css, open_tab, role, wait }
import ../helpers { beat_of, choose_puzzle, commentary_of, last_beat_of, scrub, tickets_of }

with test_tabs

test "hints alone win every star" {
  set_time_limit(240s)
  tab = open_tab("/")
  for number, par in [1, 2, 3, 2, 3, 3, 3, 4, 4, 5, 5, 5] {
    if number > 0 { tab.click("Next puzzle") }
    for _ in 0..par {
      tab.click("Hint")
      tab.click(css(".hinted"))
    }

    expect tab.is_visible(role(:img, "3 of 3 stars")) and tab.is_disabled("Hint")
  }

  expect tab.is_visible("Every star is yours!")
}

test "a hint points out a wrong pause, and goes once the plan changes" {
  tab = open_tab("/")
  tab.click("Pause the whale")
  tab.click("Hint")
  expect commentary_of(tab) == "Try taking back the pause for the whale on beat 2."
  expect tab.texts(css(".hinted .name")) == ["Whale, beat 2"]
  tab.click("Take back: Whale, beat 2")
  expect tab.count(css(".hinted")) == 0
  scrub(tab, 12)
  tab.click("Hint")
  expect commentary_of(tab) == "Try pausing the cake on beat 2." and beat_of(tab) == 1
}

test "a hint that's asked for from the keyboard is shown, though a group has the focus" {
  tab = open_tab("/")
  tab.focus("Pause the ducks")
  tab.press("tab")
  tab.press("h")
  expect commentary_of(tab) == "Try pausing the cake on beat 2."
}

type Attention = mouse_on_roster | mouse_on_map | focus_on_roster | focus_after_click | on_a_tangle

test "both kinds of hint are shown, whatever else there is to say" {
  set_time_limit(120s)
  tab = open_tab("/")
  is_wrong = each(false, true)
  if is_wrong { tab.click("Pause the whale") }
  words = if is_wrong { "taking back the pause for the whale" } else { "pausing the cake" }
  for attention in Attention.all {
    match attention {
      :mouse_on_roster => tab.hover("Pause the ducks")
      :mouse_on_map => tab.hover(css("[data-act=cake]"))
      :focus_on_roster => tab.press_in("Pause the ducks", "tab")
      :focus_after_click => {
        tab.click("Pause the ducks")
        tab.press("ctrl+z")
      }
      :on_a_tangle => tab.click("Next tangle")
    }

    tab.press("h")
    wait(1s)
    expect tab.texts(role(:alert)) == ["Try {words} on beat 2."]
  }
}

test "a hint stops pointing at its group once picking that would give a different pause" {
  tab = open_tab("/")
  tab.click("Hint")
  expect tab.texts(css(".hinted")) == ["Cake"] and tab.count(css(".halo")) == 1

  // The cake is on the crossing by then, and a pause would only keep it there.
  tab.click("Next tangle")
  expect tab.count(css(".hinted, .halo")) == 0
  expect commentary_of(tab) == "At A, the brass band and the cake are tangled."
}

// Each Undo brings back the plan that the hint was for.
test "on every beat, the hinted group is lit just when picking it gives the hint's pause" {
  set_time_limit(120s)
  tab = open_tab("/")
  choose_puzzle(tab, 4)
  tab.click("Pause the brass band")
  tab.click("Hint")
  expect commentary_of(tab) == "Try pausing the drum major on beat 10."
  for beat in 0..=last_beat_of(tab) - 2 {
    tab.type("Beat", "{beat}")
    lit = tab.texts(css(".hinted"))
    words = tab.texts(role(:alert))
    tab.click("Pause the drum major")
    if tickets_of(tab)[1] == "Drum major, beat 10" {
      expect lit == ["Drum major"] and words == ["Try pausing the drum major on beat 10."]
    } else {
      expect lit.is_empty() and words.is_empty()
    }

    tab.click("Undo")
  }
}

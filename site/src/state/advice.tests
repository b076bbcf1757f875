import test_tabs { css, open_tab, role, wait }
import ../helpers {
  beat_of, choose_puzzle, commentary_of, is_in_view, labels_of, last_beat_of, scrub, tickets_of,
  zoom_fully, hold_tooth, pull_to,
}

with test_tabs

const cake_hint = "Try pausing the cake on beat 8: move the lit tooth at A one stop right."

test "hints alone win every star, by picking the lit group or by moving the lit tooth" {
  set_time_limit(240s)
  moves_tooth = each(false, true)
  tab = open_tab("/")
  for number, par in [1, 2, 3, 2, 3, 3, 3, 4, 4, 5, 5, 5] {
    if number > 0 { tab.click("Next puzzle") }
    for _ in 0..par {
      tab.click("Hint")
      if moves_tooth {
        tab.press_in(css(".tooth.lit"), "shift+right")
      } else {
        tab.click(css(".hinted"))
      }
    }

    expect tab.is_visible(role(:img, "3 of 3 stars")) and tab.is_disabled("Hint")
  }

  expect tab.is_visible("Every star is yours!")
}

test "a hint points out a wrong pause, and goes once the plan changes" {
  tab = open_tab("/")
  tab.click("Pause the whale")
  tab.click("Hint")
  expect commentary_of(tab) == "Try taking back the pause for the whale on beat 2."
  expect tab.texts(css(".hinted .name")) == ["Whale, beat 2"]
  tab.click("Take back: Whale, beat 2")
  expect tab.count(css(".hinted")) == 0
  scrub(tab, 12)
  tab.click("Hint")
  expect commentary_of(tab) == cake_hint and beat_of(tab) == 7
  expect labels_of(tab, ".tooth.lit") == ["Cake, from beat 8 to 9"]
}

test "a hint that's asked for from the keyboard is shown, though a group has the focus" {
  tab = open_tab("/")
  tab.focus("Pause the ducks")
  tab.press("tab")
  tab.press("h")
  expect commentary_of(tab) == cake_hint
}

type Attention = mouse_on_roster | mouse_on_map | focus_on_roster | focus_after_click | on_a_tangle

test "both kinds of hint are shown, whatever else there is to say" {
  set_time_limit(120s)
  tab = open_tab("/")
  is_wrong = each(false, true)
  if is_wrong { tab.click("Pause the whale") }
  words = if is_wrong { "Try taking back the pause for the whale on beat 2." } else { cake_hint }
  for attention in Attention.all {
    match attention {
      :mouse_on_roster => tab.hover("Pause the ducks")
      :mouse_on_map => tab.hover(css("[data-act=cake]"))
      :focus_on_roster => tab.press_in("Pause the ducks", "tab")
      :focus_after_click => {
        tab.click("Pause the ducks")
        tab.press("ctrl+z")
      }
      :on_a_tangle => tab.click("Next tangle")
    }

    tab.press("h")
    wait(1s)
    expect tab.texts(role(:alert)) == [words]
  }
}

test "a hint stops pointing at its group once picking that would give a different pause" {
  tab = open_tab("/")
  tab.click("Hint")
  expect tab.texts(css(".hinted")) == ["Cake"] and tab.count(css(".halo")) == 1

  // The cake is on the crossing by then, and a pause would only keep it there.
  tab.click("Next tangle")
  expect tab.count(css(".hinted, .halo, .tooth.lit")) == 0
  expect commentary_of(tab) == "At A, the brass band and the cake are tangled."
}

// Each Undo brings back the plan that the hint was for.
test "on every beat, the hinted group is lit just when picking it gives the hint's pause" {
  set_time_limit(120s)
  tab = open_tab("/")
  choose_puzzle(tab, 4)
  tab.click("Pause the brass band")
  tab.click("Hint")
  major_hint = "Try pausing the drum major on beat 14: move the lit tooth at B one stop right."
  expect commentary_of(tab) == major_hint
  for beat in 0..=last_beat_of(tab) - 2 {
    tab.type("Beat", "{beat}")
    lit = tab.texts(css(".hinted"))
    words = tab.texts(role(:alert))
    tab.click("Pause the drum major")
    if tickets_of(tab)[1] == "Drum major, beat 14" {
      expect lit == ["Drum major"] and words == [major_hint]
    } else {
      expect lit.is_empty() and words.is_empty()
    }

    tab.click("Undo")
  }
}

test "a hint brings its tooth into view, from the side and from below the fold" {
  set_time_limit(120s)
  tab = open_tab("/")
  tab.resize(360, 560)
  choose_puzzle(tab, each(10, 11, 12))
  zoom_fully(tab)
  for _ in 0..5 {
    tab.press_in("Pan the timeline", "end")
    tab.click("Hint")
    lit = tab.bounding_box(css(".tooth.lit"))
    expect is_in_view(tab, ".tooth.lit") and lit.y >= 0.0 and lit.y + lit.height <= 560.0
    tab.press_in(css(".tooth.lit"), "shift+right")
  }
}

test "a drag's words take the place of a hint's" {
  tab = open_tab("/")
  tab.click("Hint")
  hold_tooth(tab, ".tooth.lit")
  pull_to(tab, 10)
  expect commentary_of(tab) == "The cake would arrive on beat 10, with 1 pause and no tangles."
  tab.press("escape")
  expect commentary_of(tab) == cake_hint
}

test "if no pause on an arrival will do, a hint lights only the group" {
  tab = open_tab("/")
  choose_puzzle(tab, 3)
  tab.click("Pause the big band")
  scrub(tab, 3)
  tab.click("Pause the drummers")
  tab.click("Hint")
  expect commentary_of(tab) == "Try pausing the drum major on beat 3."
  expect tab.texts(css(".hinted")) == ["Drum major"] and tab.count(css(".tooth.lit")) == 0
}

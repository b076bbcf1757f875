import random
import test_tabs { BrowserTab, css, open_tab, role, wait }
import ../helpers {
  beat_of, choose_puzzle, commentary_of, labels_of, last_beat_of, point_away, step_after,
  tickets_of, verdict_of,
}
import ../rules/board { clashes_in, play_out }
import ../rules/level { Level }
import ../rules/levels { levels }
import ../rules/parade { Act, Pause }

with test_tabs

test "pointing at a group says who it would hold up, and outlines where the teeth would go" {
  tab = open_tab("/")
  tab.hover("Pause the whale")
  expect commentary_of(tab)
    == "Pausing the whale on beat 2 would hold up nobody else. That makes 1 pause and 2 tangles."
  expect tab.count(css(".ghost-tooth")) == 1 and tickets_of(tab).is_empty()

  // Beats 6 and 7 of 16 start three eighths of the way along, and take up an eighth.
  beats_6_and_7 = "[style*='left: 37.5%'][style*='width: 12.5%']"
  expect tab.count(css(".ghost-tooth{beats_6_and_7}")) == 1
  tab.click("Pause the whale")
  expect tab.count(css(".tooth.pointed{beats_6_and_7}")) == 1
  expect commentary_of(tab)
    == "Pausing the whale on beat 4 would hold up the cake. That makes 2 pauses and 1 tangle."
  expect tab.count(css(".ghost-tooth")) == 2

  point_away(tab)
  expect tab.count(css(".ghost-tooth, .pointed, .halo")) == 0
}

test "a group that has opened a gap with its own pause isn't held up by the next one ahead" {
  tab = open_tab("/")
  choose_puzzle(tab, 5)
  tab.hover("Pause the castle")
  expect commentary_of(tab)
    == "Pausing the castle on beat 1 would hold up the dragon. That makes 1 pause and 6 tangles."

  // The dragon's pause opens a gap ahead of it, and closes the one behind.
  tab.click("Pause the dragon")
  tab.type("Beat", "3")
  tab.hover("Pause the castle")
  expect commentary_of(tab)
    == "Pausing the castle on beat 4 would hold up nobody else. That makes 2 pauses and 6 tangles."
  expect tab.count(css(".ghost-tooth")) == 1
  tab.click("Pause the castle")
  expect commentary_of(tab)
    == "Pausing the castle on beat 5 would hold up the dragon and the elephant. That makes 3 pauses and 6 tangles."
  expect tab.count(css(".ghost-tooth")) == 3
}

test "pointing at a group shows which tangles would go and come" {
  tab = open_tab("/")
  tab.hover(css("[data-act=cake]"))
  expect labels_of(tab, ".mark") == ["Beat 8: Brass band and Cake would no longer tangle"]
  expect verdict_of(tab) == "1 tangle"
  tab.hover("Pause the whale")
  expect labels_of(tab, ".mark")
    == ["Beat 8: Brass band and Cake tangle", "Beat 7: Brass band and Whale would tangle"]
  point_away(tab)
  expect labels_of(tab, ".mark") == ["Beat 8: Brass band and Cake tangle"]
}

fn whale_words(beat: Int) -> Text {
  "Pausing the whale on beat {beat} would hold up nobody else. That makes 1 pause and 2 tangles."
}

test "a key leaves the preview on the group that's pointed at, and not the last one clicked" {
  tab = open_tab("/")
  tab.click("Pause the cake")
  for key in ["ctrl+z", "home"] { tab.press(key) }
  whale = each("Pause the whale", css("[data-act=whale]"))
  tab.hover(whale)
  for beat in [2, 4] {
    tab.press("right")
    expect commentary_of(tab) == whale_words(beat)
  }

  tab.pointer_down()
  tab.pointer_up()
  expect tickets_of(tab) == ["Whale, beat 4"] and verdict_of(tab) == "2 tangles"
}

test "Tab previews the group that it reaches, until the pointer next moves over one" {
  tab = open_tab("/")
  tab.point_at("Pause the whale", 20.0, 20.0)
  tab.press_in("Pause the whale", "tab")
  tab.press("right")
  expect commentary_of(tab)
    == "Pausing the cake on beat 2 would hold up nobody else. That makes 1 pause and no tangles."
  tab.point_at("Pause the whale", 22.0, 20.0)
  expect commentary_of(tab) == whale_words(2)
  tab.press("right")
  expect commentary_of(tab) == whale_words(4)
}

test "a group that Tab reached is previewed again after the help, and Enter gives that pause" {
  tab = open_tab("/")
  tab.press_in("Pause the whale", "tab")
  for key in ["?", "escape"] { tab.press(key) }
  expect commentary_of(tab)
    == "Pausing the cake on beat 2 would hold up nobody else. That makes 1 pause and no tangles."
  tab.press("enter")
  expect tickets_of(tab) == ["Cake, beat 2"] and tab.is_visible(role(:img, "3 of 3 stars"))
}

test "clicking a second group previews its next pause at once" {
  tab = open_tab("/")
  tab.click("Pause the whale")
  tab.click("Pause the ducks")
  expect tickets_of(tab) == ["Whale, beat 2", "Ducks, beat 1"]
  expect commentary_of(tab)
    == "Pausing the ducks on beat 2 would hold up nobody else. That makes 3 pauses and 2 tangles."
}

test "a finger neither starts a preview nor ends the mouse's" {
  tab = open_tab("/")
  tab.tap("Pause the ducks")
  expect tab.count(css(".pointed")) == 0
  tab.hover("Pause the whale")
  tab.tap("Pause the ducks")
  expect commentary_of(tab)
    == "Pausing the whale on beat 2 would hold up nobody else. That makes 3 pauses and 2 tangles."
}

data Member { parade: Int, group: Int, act: Act }

fn members_of(level: Level) -> List<Member> {
  var members = List<Member>()
  for parade, booked in level.town.parades {
    for group, it in booked.groups { members.push(Member { parade, group, act: it.act }) }
  }

  members
}

fn button_of(member: Member) -> Text { "[aria-label='Pause {member.act.name_in_sentence()}']" }

// The group that the browser says has the focus, or is under the pointer.
fn member_with(tab: BrowserTab, members: [Member], state: Str) -> Member? {
  members.first_where(
    it => tab.count(css(":is({button_of(it)}, [data-act={it.act.name}]){state}")) > 0
  )
}

// Reads the pauses back from the page's list of them.
fn listed_pauses(tab: BrowserTab, members: [Member]) -> List<Pause> {
  tickets_of(tab).map(ticket => {
    (title, beat) = ticket.cut_text(", beat ")
    member = members.first_where(it => it.act.title == title) else panic("no such group")
    Pause { parade: member.parade, group: member.group, beat: beat?.to_int() else panic("no beat") }
  })
}

// Checks the words against the plain board, and gives the ticket and the verdict that they promise.
fn expect_preview(tab: BrowserTab, level: Level, wanted: Member?) -> (Text, Text)? {
  (parades, words) = (level.town.parades, commentary_of(tab))
  given = listed_pauses(tab, members_of(level))
  boards = play_out(parades, given, last_beat_of(tab))
  step = if wanted is some(it) {
    step_after(beat_of(tab), boards, it.parade, it.group)
  } else {
    none
  }

  expect tab.texts(css("button.pointed")).first() == wanted.map(it => Text(it.act.title))
  if step is none or given.size == level.par + 2 or clashes_in(boards).is_empty() {
    expect not words.starts_with("Pausing")
    return none
  }

  (member, beat) = (try wanted, try step)
  pause = Pause { parade: member.parade, group: member.group, beat }
  left = clashes_in(play_out(parades, given + [pause], last_beat_of(tab) + 20)).size
  tangles = if left == 0 { "no tangles" } else { left.with_noun("tangle", "tangles") }
  expect words.starts_with("Pausing {member.act.name_in_sentence()} on beat {beat} would")
  expect words.ends_with("makes {(given.size + 1).with_noun("pause", "pauses")} and {tangles}.")
  ("{member.act.title}, beat {beat}", if left == 0 { "All clear!" } else { tangles })
}

type Step = point_in_roster | point_on_map | point_away | click | tab | enter | seek | undo_or_redo

test "however the mouse and the keys are mixed, the right group is previewed, and a click keeps the promise" {
  set_time_limit(240s)
  (index, seed) = each((0, 1), (3, 2), (4, 3))
  (level, members) = (levels[index], members_of(levels[index]))
  tab = open_tab("/")
  choose_puzzle(tab, index + 1)
  var dice = random.new(seed), by_tab: Member? = none, promise: (Text, Text)? = none
  var promises_kept = 0
  for turn in 0..120 {
    member = members[dice.below(members.size)]
    (under_mouse, in_focus) =
      (member_with(tab, members, ":hover"), member_with(tab, members, ":focus"))
    wobble = F64(turn % 12)  // So that pointing at the same group again is still a move.
    match Step.all[dice.below(Step.all.size)] {
      :point_in_roster => {
        tab.point_at(
          css(button_of(if dice.chance(0.3) { under_mouse else member } else { member })),
          10.0 + wobble,
          20.0,
        )
        by_tab = none
      }
      :point_on_map => {
        board =
          play_out(level.town.parades, listed_pauses(tab, members), beat_of(tab))[beat_of(tab)]
        cell = board.first_where(
          it => it.parade == member.parade and it.group == member.group
        )?.cell else continue
        tab.point_at(css(".traffic"), F64(40 * cell.x + 14) + wobble, F64(40 * cell.y + 20))
        by_tab = none
      }
      :point_away => point_away(tab)
      :click => {
        if under_mouse is none { continue }
        tickets = tickets_of(tab)
        tab.pointer_down()
        tab.pointer_up()
        if (by_tab else under_mouse) == under_mouse and promise is some((ticket, verdict)) {
          expect tickets_of(tab) == tickets + [ticket] and verdict_of(tab) == verdict
          promises_kept += 1
        }

        if member_with(tab, members, ":focus") != by_tab { by_tab = none }
      }
      :tab => {
        tab.press_in(
          css(button_of(in_focus else member)),
          if dice.chance(0.5) { "tab" } else { "shift+tab" },
        )
        by_tab = member_with(tab, members, ":focus")
      }
      :enter => if in_focus is not none { tab.press("enter") }
      :seek => tab.press(["left", "right", "right", "home", "t"][dice.below(5)])
      :undo_or_redo => for _ in 0..2 {
        tab.press(if dice.chance(0.8) { "ctrl+z" } else { "ctrl+shift+z" })
      }
    }

    wait(400ms)  // The groups on the map may march out from under the pointer, or in under it.
    promise = expect_preview(tab, level, by_tab else member_with(tab, members, ":hover"))
  }

  expect promises_kept >= 2
}

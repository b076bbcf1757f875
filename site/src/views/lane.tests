import random
import test_tabs { BrowserTab, css, open_tab }
import ../helpers {
  choose_puzzle, commentary_of, hold_tooth, labels_of, lane, last_beat_of, point_away, pull_to,
  scatter_pauses, span_of, spans_of, tangled_beats, tickets_of, tooth, verdict_of, zoom_fully,
}
import ../rules/board { Piece, clashes_in, play_out }
import ../rules/combs { teeth_of }
import ../rules/level { Level }
import ../rules/levels { levels }
import ../rules/parade { Pause }
import ../rules/stops { drag_by, parts_per_beat }
import ../rules/streets { cell_at }

with test_tabs

test "a route that crosses itself has a lane, with its own parade on both sides" {
  tab = open_tab("/")
  choose_puzzle(tab, 7)
  expect tab.count(css("{lane("A")} .comb.team-blue")) == 2
  expect labels_of(tab, "{lane("A")} .tangle")
    == ["Beat 36: Castle and Brass band tangle", "Beat 37: Castle and Brass band tangle"]
}

test "two crossings that are tangled on one beat each have a mark, and both are counted" {
  tab = open_tab("/")
  choose_puzzle(tab, 12)
  expect labels_of(tab, "{lane("B")} .tangle")
    == ["Beat 15: Drum major and Drummers tangle", "Beat 19: Balloon and Brass band tangle"]
  expect labels_of(tab, "{lane("D")} .tangle")
    == ["Beat 19: Whale and Drummers tangle", "Beat 20: Whale and Drummers tangle"]
  expect verdict_of(tab) == "8 tangles"
}

fn title_of(level: Level, piece: Piece) -> Text {
  level.town.parades[piece.parade].groups[piece.group].act.title
}

// The board is played on past the timeline's end, to catch a clash that has no room for a mark.
fn expect_lanes(tab: BrowserTab, level: Level, pauses: [Pause]) {
  town = level.town
  boards = play_out(town.parades, pauses, last_beat_of(tab) + 20)
  clashes = clashes_in(boards)
  expect verdict_of(tab)
    == if clashes.is_empty() { "All clear!" } else { clashes.size.with_noun("tangle", "tangles") }

  var marks = 0, tangled_letters = List<Text>()
  for index, crossing in town.crossings {
    letter = ["A", "B", "C", "D"][index]
    here = clashes.filter(it => it.cell == cell_at(town.parades, crossing.first))
    expect labels_of(tab, "{lane(letter)} .tangle") == here.map(
      it => "Beat {it.beat}: {title_of(level, it.first)} and {title_of(level, it.second)} tangle"
    )
    expect spans_of(tab, "{lane(letter)} .tangle") == here.map(it => (it.beat, it.beat))
    marks += here.size
    if not here.is_empty() { tangled_letters.push(letter) }

    for (side, spot) in [(".upper", crossing.first), (":not(.upper)", crossing.second)] {
      var labels = List<Text>(), spans = List<(Int, Int)>()
      for number, group in town.parades[spot.parade].groups {
        is_there = boards.map(
          board => board.any(
            it => (it.parade, it.group, it.position) == (spot.parade, number, spot.position)
          )
        )
        from = is_there.find(true) else panic("{group.act.title} never comes to {letter}")
        to = from + is_there.count(it => it) - 1
        labels.push("{group.act.title}, from beat {from} to {to}")
        spans.push((from, to))
      }

      teeth = "{lane(letter)} .comb{side}.team-{["blue", "gold", "green"][spot.parade]} > .tooth"
      expect labels_of(tab, teeth) == labels
      expect spans_of(tab, teeth) == spans
    }
  }

  expect marks == clashes.size
  expect tab.texts(css(".letters .tangled")) == tangled_letters
  expect spans_of(tab, ".flag") == pauses.map(it => (it.beat, it.beat)).sorted()
}

test "every puzzle's marks and teeth are those of a plain board, before and after some pauses" {
  set_time_limit(240s)
  index = each(0..levels.size)
  tab = open_tab("/")
  choose_puzzle(tab, index + 1)
  expect_lanes(tab, levels[index], [])

  pauses = scatter_pauses(tab, levels[index])
  expect_lanes(tab, levels[index], pauses)
}

test "at any zoom, letting go gives just what was previewed, and one Undo takes it back" {
  set_time_limit(240s)
  index = each(6, 9, 11)
  level = levels[index]
  teeth = teeth_of(level.town)
  tab = open_tab("/")
  choose_puzzle(tab, index + 1)
  var dice = random.new(u64(index)), plan = level.plan_of([])
  for _ in 0..4 {
    id = teeth[dice.below(teeth.size)]
    side = if level.town.crossings[id.crossing].first == id.spot {
      ".upper"
    } else {
      ":not(.upper)"
    }

    selector = tooth(crossing_letter(id.crossing), level.town.act_of(id.group_id()).title, side)
    tempo = Int(level.town.parades[id.spot.parade].tempo)
    for beats in [3 * tempo, -tempo] {
      (tickets, saved) = (tickets_of(tab), tab.stored(:local, "parades"))
      arrival = span_of(tab, selector).0
      hold_tooth(tab, selector)
      pull_to(tab, arrival + beats)
      (spans, words) = (spans_of(tab, ".tooth, .flag"), commentary_of(tab))
      marks = spans_of(tab, ".mark:not(.going)").map(it => it.0).sorted()
      (end, overruns) = (last_beat_of(tab), tab.texts(css(".overrun")))
      expect tab.stored(:local, "parades") == saved

      tab.pointer_up()
      plan = drag_by(level.town, plan, id, beats * parts_per_beat).stop.plan
      expect tangled_beats(tab) == marks

      // The preview is cut off at the old end, and its labels give the rest.
      expect spans_of(tab, ".tooth, .flag").map(it => (min(it.0, end + 1), min(it.1, end))) == spans
      expect overruns
        == spans_of(tab, ".tooth").filter(it => it.1 > end).map(it => "{it.0}–{it.1} →")
      expect words.contains("with {tickets_of(tab).size} pauses and {verdict_of(tab)}.")
      tab.click("Undo")
      expect tickets_of(tab) == tickets
      tab.click("Redo")
    }

    expect_lanes(tab, level, plan.pauses)
    tab.press("+")
  }
}

test "on a phone, the crosses on neighboring beats don't cover each other" {
  tab = open_tab("/")
  tab.resize(360, 740)
  choose_puzzle(tab, 10)
  crosses = tab.bounding_boxes(css("{lane("A")} .cross"))
  expect crosses.size == 6 and crosses.all(it => it.width > 2.0)
  for at in 1..crosses.size {
    expect crosses[at - 1].x + crosses[at - 1].width <= crosses[at].x
  }
}

test "fully zoomed in, no cross hides a portrait or another cross" {
  set_time_limit(120s)
  tab = open_tab("/")
  (width, height) = each((360, 740), (844, 390), (1280, 800))
  tab.resize(width, height)
  for number in [1, 10, 12] {
    choose_puzzle(tab, number)
    zoom_fully(tab)
    (crosses, portraits) =
      (tab.bounding_boxes(css(".cross")), tab.bounding_boxes(css(".tooth svg")))
    for cross in crosses {
      expect crosses.count(it => it.overlaps(cross)) == 1
      expect not portraits.any(it => it.overlaps(cross))
    }
  }
}

test "pointing at a group leaves the end alone, and labels a tooth that would run past it" {
  tab = open_tab("/")
  choose_puzzle(tab, 12)
  tab.hover("Pause the castle")
  expect tab.count(css(".overrun")) == 0
  tab.hover("Pause the dragon")
  expect last_beat_of(tab) == 61 and span_of(tab, "{lane("C")} .ghost-tooth") == (54, 61)
  expect labels_of(tab, ".overrun") == ["Dragon would be there from beat 54 to 62"]
  tab.click("Pause the dragon")
  point_away(tab)
  expect last_beat_of(tab) == 62 and span_of(tab, tooth("C", "Dragon")) == (54, 62)
  expect tab.count(css(".overrun")) == 0
}

test "a drag that pushes teeth past the end stretches the timeline only on letting go" {
  set_time_limit(120s)
  tab = open_tab("/")
  tab.resize(each(360, 1280), 800)
  choose_puzzle(tab, 10)
  hold_tooth(tab, tooth("A", "Flags"))
  pull_to(tab, 85)
  expect last_beat_of(tab) == 85 and not tab.overflows_horizontally(css("html"))
  expect span_of(tab, tooth("A", "Flags")) == (78, 83)
  expect span_of(tab, tooth("A", "Drummers")) == (84, 85)
  expect tab.texts(css(".overrun")) == ["84–89 →", "90–95 →", "96–101 →"]

  tab.pointer_up()
  expect last_beat_of(tab) == 101 and tab.count(css(".overrun")) == 0
  expect_lanes(tab, levels[9], List.filled_by(7, at => Pause {
    parade: 0,
    group: 3,
    beat: 57 + 3 * at,
  }))
}

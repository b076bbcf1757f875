// The beats' numbers, and a flag for each pause.
import ../art/cast { team_of }
import ../state/game
import ../state/preview
import ../state/viewport
import ./portrait { Portrait }

const banner_width = 18

pub view Ruler() {
  spacing = match viewport.zoom {
    :full => 1
    :whole if game.timeline.last_beat > 40 => 10
    else => 5
  }

  <div class="ruler" style.background-size="{game.timeline.percent_of(1)}% 5px" aria-hidden="true">
    for beat in 0..=game.timeline.last_beat if beat % spacing == 0 {
      <span
        style.left="{game.timeline.percent_of(beat)}%"
        style.width="{game.timeline.percent_of(1)}%"
      >
        {beat}
      </span>
    }
    <Flags/>
  </div>
}

// A flag's foot is on its beat. Its banner has the group's portrait, and moves aside for others.
view Flags() {
  // The flags go with the teeth as they're drawn, which only a drag moves. A flag has no outline,
  // so one for a group that's only pointed at would look like a pause that had been given.
  drawn = if preview.dragged_tooth is none { game.plan.pauses } else { preview.pauses }
  pauses = drawn.sorted_by(it => it.beat)
  feet = pauses.map(it => game.timeline.middle_of(it.beat, viewport.pan.track))
  banners = spread_out(feet, viewport.pan.track)

  for index, pause in pauses key pause {
    act = game.level.town.act_of(pause.group_id())
    <i
      class="flag team-{team_of(pause.parade).name}"
      style.left="{game.timeline.left_of(pause.beat)}%"
      style.width="{game.timeline.width_of(pause.beat, pause.beat + 1)}%"
    >
      <b
        class="banner"
        data-tip="{act.title}, beat {pause.beat}"
        style.left="{banners[index] - feet[index]}px"
        style.width="{banner_width}px"
      >
        <Portrait act={act}/>
      </b>
    </i>
  }
}

// Moves banners' middles, which are in order, until none overlap or go past the track's ends.
fn spread_out(wanted: [Int], track: Int) -> List<Int> {
  var middles = List<Int>()
  for middle in wanted {
    middles.push(max(middle, (middles.last() else (-banner_width / 2)) + banner_width))
  }

  for at, edit middle in middles {
    middle = min(middle, track + banner_width / 2 - (wanted.size - at) * banner_width)
  }

  middles
}

expect spread_out([2, 50, 50, 150, 195, 198], 200) == [9, 50, 68, 150, 173, 191]

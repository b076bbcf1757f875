// The groups on the map. Each stands on a carpet in its parade's color, which shows its squares.
import ../art/cast { figures_of, team_of }
import ../art/geometry { Point, faces_left, head_at_time, path_along, point_along }
import ../rules/moves { Stance, stance_of }
import ../rules/parade { Act, Cell }
import ../state/advice
import ../state/clock
import ../state/controls
import ../state/game
import ../state/preview

// The carpets are a layer of their own, so that both groups of a tangle can be seen.
pub view Carpets() {
  for number, parade in game.level.town.parades key number {
    for index, group in parade.groups key index {
      if preview.is_pointed_at(number, index) or advice.suggests_pausing(number, index) {
        <path class="halo" d={outline(parade.route, group.act, drawn_head(number, index))}/>
      }
      <path
        class="carpet team-{team_of(number).name}"
        d={outline(parade.route, group.act, drawn_head(number, index))}
      />
    }
  }
}

pub view Marchers() {
  for number, parade in game.level.town.parades key number {
    for index, group in parade.groups key index {
      <Marcher number={number} index={index} route={parade.route} act={group.act}/>
    }
  }
}

fn drawn_head(parade: Int, group: Int) -> F64 {
  head_at_time(game.show.tracks[parade][group], clock.drawn_time)
}

fn outline(route: [Cell], act: Act, head: F64) -> Text {
  path_along(route, head - F64(act.length - 1), head)
}

view Marcher(number: Int, index: Int, route: [Cell], act: Act) {
  live head = drawn_head(number, index)
  live stance = stance_of(
    game.level.town.parades[number],
    game.show.tracks[number][index],
    game.plan.pauses.filter(it => it.parade == number and it.group == index),
    clock.beat,
  )

  <g
    class="marcher team-{team_of(number).name}"
    data-act={act.name}
    role="presentation"
    on.pointerenter={preview.enter(event, number, index)}
    on.pointermove={preview.move(event, number, index)}
    on.pointerleave={preview.leave(event)}
    on.click={controls.mark_time(number, index)}
  >
    <Figures route={route} act={act} head={@head}/>
    if @stance != :marching {
      <Bubble stance={@stance} at={point_along(route, @head)}/>
    }
    <path class="target" d={outline(route, act, @head)}/>
  </g>
}

view Figures(route: [Cell], act: Act, head: F64) {
  // The figures hop as they step.
  hop = 16.0 * (head - head.floor()) * (head.ceil() - head)

  for place, figure in figures_of(act) key place {
    at = point_along(route, head - F64(place))
    facing = if faces_left(route, head - F64(place)) { -1 } else { 1 }
    <use
      class="figure"
      href="#art-{figure.name}"
      transform="translate({at.x.to_fixed(1)} {(at.y - hop).to_fixed(1)}) scale({facing} 1)"
    />
  }
}

// A group that was told to pause shows a pause sign or a count, and one with no room shows dots.
view Bubble(stance: Stance, at: Point) {
  <g
    class="bubble"
    class.held={stance == :held_up}
    transform="translate({at.x + 19.0} {at.y - 22.0})"
  >
    <circle r="10"/>
    match stance {
      :marking_time(1) => <path d="M-2.8-3.5v7M2.8-3.5v7"/>
      :marking_time(pauses) => <text y="4.5">{pauses}</text>
      else => <path d="M-4.5 0h0M0 0h0M4.5 0h0"/>
    }
  </g>
}

// The groups on the map. Each stands on a carpet in its parade's color, which shows its squares.
import ../art/cast { figures_of, team_of }
import ../art/geometry { Point, faces_left, head_at_time, path_along, point_along }
import ../rules/parade { Act, Cell, GroupId }
import ../rules/stance { Stance, stance_of }
import ../state/advice
import ../state/clock
import ../state/controls
import ../state/game
import ../state/preview

// The carpets are a layer of their own, so that both groups of a tangle can be seen.
pub view Carpets() {
  town = game.level.town

  for number, parade in town.parades key number {
    for id in town.groups_of(number) key id {
      if preview.is_pointed_at(id) or advice.suggests_pausing(id) {
        <path class="halo" d={outline(parade.route, town.act_of(id), drawn_head(id))}/>
      }
      <path
        class="carpet team-{team_of(id.parade).name}"
        d={outline(parade.route, town.act_of(id), drawn_head(id))}
      />
    }
  }
}

pub view Marchers() {
  town = game.level.town

  for number, parade in town.parades key number {
    for id in town.groups_of(number) key id {
      <Marcher id={id} route={parade.route} act={town.act_of(id)}/>
    }
  }
}

fn drawn_head(id: GroupId) -> F64 { head_at_time(game.show.track_of(id), clock.drawn_time) }

fn outline(route: [Cell], act: Act, head: F64) -> Text {
  path_along(route, head - F64(act.length - 1), head)
}

view Marcher(id: GroupId, route: [Cell], act: Act) {
  live head = drawn_head(id)
  live stance = stance_of(
    game.level.town.parades[id.parade],
    game.show.track_of(id),
    game.plan.pauses.filter(it => it.group_id() == id),
    clock.beat,
  )

  <g
    class="marcher team-{team_of(id.parade).name}"
    data-act={act.name}
    role="presentation"
    on.pointerenter={preview.enter(event, id)}
    on.pointermove={preview.move(event, id)}
    on.pointerleave={preview.leave(event)}
    on.click={controls.mark_time(id)}
  >
    <Figures route={route} act={act} head={@head}/>
    if @stance != :marching {
      <Bubble stance={@stance} at={point_along(route, @head)}/>
    }
    <path class="target" d={outline(route, act, @head)}/>
  </g>
}

view Figures(route: [Cell], act: Act, head: F64) {
  // The figures hop as they step.
  hop = 16.0 * (head - head.floor()) * (head.ceil() - head)

  for place, figure in figures_of(act) key place {
    at = point_along(route, head - F64(place))
    facing = if faces_left(route, head - F64(place)) { -1 } else { 1 }
    <use
      class="figure"
      href="#art-{figure.name}"
      transform="translate({at.x.to_fixed(1)} {(at.y - hop).to_fixed(1)}) scale({facing} 1)"
    />
  }
}

// A group that was told to pause shows a pause sign or a count, and one with no room shows dots.
view Bubble(stance: Stance, at: Point) {
  <g
    class="bubble"
    class.held={stance == :held_up}
    transform="translate({at.x + 19.0} {at.y - 22.0})"
  >
    <circle r="10"/>
    match stance {
      :marking_time(1) => <path d="M-2.8-3.5v7M2.8-3.5v7"/>
      :marking_time(pauses) => <text y="4.5">{pauses}</text>
      else => <path d="M-4.5 0h0M0 0h0M4.5 0h0"/>
    }
  </g>
}

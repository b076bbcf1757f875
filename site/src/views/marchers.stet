// The groups on the map. Each stands on a carpet in its parade's color, which shows its squares.
import ../art/cast { figures_of, team_of }
import ../art/geometry { faces_left, head_at_time, path_along, point_along }
import ../rules/parade { Act, Cell }
import ../state/clock
import ../state/game

pub view Carpets() {
  for number, parade in game.level.town.parades key number {
    for index, group in parade.groups key index {
      <Carpet
        parade={number}
        route={parade.route}
        act={group.act}
        head={drawn_head(number, index)}
      />
    }
  }
}

pub view Marchers() {
  for number, parade in game.level.town.parades key number {
    for index, group in parade.groups key index {
      <Figures
        parade={number}
        route={parade.route}
        act={group.act}
        head={drawn_head(number, index)}
      />
    }
  }
}

fn drawn_head(parade: Int, group: Int) -> F64 {
  head_at_time(game.show.tracks[parade][group], clock.drawn_time)
}

view Carpet(parade: Int, route: [Cell], act: Act, head: F64) {
  <path
    class="carpet team-{team_of(parade).name}"
    d={path_along(route, head - F64(act.length - 1), head)}
  />
}

view Figures(parade: Int, route: [Cell], act: Act, head: F64) {
  // The figures hop as they step.
  hop = 16.0 * (head - head.floor()) * (head.ceil() - head)

  <g class="team-{team_of(parade).name}" data-act={act.name}>
    for place, figure in figures_of(act) key place {
      at = point_along(route, head - F64(place))
      facing = if faces_left(route, head - F64(place)) { -1 } else { 1 }
      <use
        class="figure"
        href="#art-{figure.name}"
        transform="translate({at.x.to_fixed(1)} {(at.y - hop).to_fixed(1)}) scale({facing} 1)"
      />
    }
  </g>
}

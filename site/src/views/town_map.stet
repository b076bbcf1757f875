// The town from above, with the parades where they stand on the current beat.
//
// It doesn't use extra/zoomable, since the whole town has to be in sight while the timeline is
// dragged. Where the map is small, the roster has a large button for each group.
import ../art/cast { team_of }
import ../art/geometry { arrows_along, center_of, frame, street_along }
import ../art/plots { lay_out_plots }
import ../rules/streets { cell_at }
import ../state/clock
import ../state/game
import ./crossing_marks { Collisions, Signposts }
import ./marchers { Carpets, Marchers }

// The ground has a drawing of its own, so that it isn't painted again on each frame.
pub view TownMap() {
  <div class="town">
    <svg viewBox={frame} aria-hidden="true"><Streets/><Scenery/></svg>
    <svg class="traffic" viewBox={frame} role="img" aria-label="The town on beat {clock.beat}">
      <Signposts/>
      <Carpets/>
      <Collisions/>
      <Marchers/>
    </svg>
  </div>
}

view Streets() {
  town = game.level.town

  for number, parade in town.parades key number {
    <path class="curb" d={street_along(parade.route)}/>
  }
  for number, parade in town.parades key number {
    <g class="team-{team_of(number).name}">
      <path class="street" d={street_along(parade.route)}/>
      <path class="arrows" d={arrows_along(parade.route)}/>
    </g>
  }
  for index, crossing in town.crossings key index {
    center = center_of(cell_at(town.parades, crossing.first))
    <g transform="translate({center.x} {center.y})">
      <rect class="plaza" x="-17" y="-17" width="34" height="34"/>
      <path class="zebra" d="M-23-15v32M23-15v32M-15-23h32M-15 23h32"/>
    </g>
  }
}

view Scenery() {
  for index, plot in lay_out_plots(game.level.town) key index {
    center = center_of(plot.cell)
    <use class="tint-{plot.tint}" href="#art-{plot.sight.name}" x={center.x} y={center.y}/>
  }
}

// What the map says about each crossing: its letter, and whether it's tangled.
import ../art/cast { crossing_letter }
import ../art/geometry { center_of }
import ../art/plots { sign_cell }
import ../rules/streets { cell_at }
import ../state/clock
import ../state/game

// A sign is red if its crossing has a tangle on any beat.
pub view Signposts() {
  town = game.level.town

  for index, crossing in town.crossings key index {
    center = center_of(sign_cell(town, crossing))
    <g
      class="sign"
      class.tangled={game.show.tangles.any(it => it.crossing == index)}
      transform="translate({center.x} {center.y})"
    >
      <circle r="12"/>
      <text y="5">{crossing_letter(index)}</text>
    </g>
  }
}

pub view Collisions() {
  town = game.level.town

  for tangle in game.show.tangles if tangle.beat == clock.beat key tangle.crossing {
    center = center_of(cell_at(town.parades, town.crossings[tangle.crossing].first))
    <g
      class="collision"
      data-crossing={crossing_letter(tangle.crossing)}
      transform="translate({center.x} {center.y - 4.0})"
    >
      <path d="M0-44 9-29 25-37 24-20 42-16 30-2 42 13 24 17 24 35 8 28-2 43-11 27-28 34-26 16-43 10-30-3-41-19-24-21-22-38-8-29z"/>
    </g>
  }
}

// The open puzzle's name, which opens a list of them all.
import icons { Icon }
import widgets/dialog
import ../art/cast { team_of }
import ../art/geometry { frame, street_along }
import ../rules/level { Level }
import ../rules/levels { levels }
import ../state/controls
import ../state/game
import ./verdict { Stars }

pub view PuzzlePicker() {
  var is_open = false

  <button
    class="current"
    aria-haspopup="dialog"
    aria-label="Choose a puzzle"
    on.click={@is_open = true}
  >
    <small>"{game.level_index + 1}/{levels.size}"</small>
    <b>{game.level.name}</b>
    <Icon name={icons.chevron_down}/>
  </button>
  if @is_open {
    <dialog.Dialog class="puzzles" aria-label="Puzzles" on.close={@is_open = false}>
      <header>
        <h2>"Puzzles"</h2>
        <p>"{levels.sum(it => Int(game.best_stars(it)))} of {3 * levels.size} stars"</p>
        <button class="ghost icon" aria-label="Close" on.click={@is_open = false}>
          <Icon name={icons.x}/>
        </button>
      </header>
      <div class="cards">
        for index, level in levels key index {
          <button
            class="plain puzzle"
            aria-label="{level.name}, {game.best_stars(level)} of 3 stars"
            aria-current={if index == game.level_index { "true" }}
            autofocus={index == game.level_index}
            on.click={
              controls.open_puzzle(index)
              @is_open = false
            }
          >
            <Thumbnail level={level}/>
            <b>"{index + 1}. {level.name}"</b>
            <span class="facts">
              <small>
                "Tempos {level.town.parades.map(it => Int(it.tempo)).sorted().map(it => "{it}").join(":")}"
              </small>
              <Stars count={game.best_stars(level)}/>
            </span>
          </button>
        }
      </div>
    </dialog.Dialog>
  }
}

view Thumbnail(level: Level) {
  <svg class="thumbnail" viewBox={frame} aria-hidden="true">
    for number, parade in level.town.parades key number {
      <path class="casing" d={street_along(parade.route)}/>
      <path class="team-{team_of(number).name}" d={street_along(parade.route)}/>
    }
  </svg>
}

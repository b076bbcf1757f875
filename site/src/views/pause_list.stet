// The pauses that have been given, each of which can be moved or taken back.
import icons { Icon }
import ../art/cast { team_of }
import ../rules/parade { Pause }
import ../state/advice
import ../state/clock
import ../state/game
import ./portrait { Portrait }

pub view PauseList() {
  <header>
    <h3>"Pauses"</h3>
    <small>"{game.plan.pauses.size} of {game.plan.allowance}"</small>
    <button
      class="ghost icon small"
      aria-label="Undo"
      data-tip="Undo"
      disabled={not game.history.can_undo()}
      on.click={game.undo_change()}
    >
      <Icon name={icons.undo_2}/>
    </button>
    <button
      class="ghost icon small"
      aria-label="Redo"
      data-tip="Redo"
      disabled={not game.history.can_redo()}
      on.click={game.redo_change()}
    >
      <Icon name={icons.redo_2}/>
    </button>
    <button
      class="ghost icon small"
      aria-label="Clear all pauses"
      data-tip="Clear all pauses"
      disabled={game.plan.pauses.is_empty()}
      on.click={game.clear_pauses()}
    >
      <Icon name={icons.eraser}/>
    </button>
  </header>
  <ol tabindex="-1">
    for index, pause in game.plan.pauses key index { <Ticket index={index} pause={pause}/> }
    for index in game.plan.pauses.size..game.plan.allowance {
      <li class="blank" class.extra={index >= game.level.par} aria-hidden="true">
        if index < game.level.par { "pause {index + 1}" } else { "spare, costs a star" }
      </li>
    }
  </ol>
}

view Ticket(index: Int, pause: Pause) {
  act = game.level.town.act_of(pause.group_id())
  name = "{act.title}, beat {pause.beat}"

  <li
    class="ticket team-{team_of(pause.parade).name}"
    class.hinted={advice.hint == some(:take_back(index))}
  >
    <button class="plain name" on.click={clock.seek(pause.beat)}>
      <Portrait act={act}/>{name}
    </button>
    <button
      class="plain"
      aria-label="Earlier: {name}"
      data-tip="A step earlier"
      disabled={game.shifted_beat(pause, :earlier) is none}
      on.click={game.shift_pause(index, :earlier)}
    >
      <Icon name={icons.chevron_left}/>
    </button>
    <button
      class="plain"
      aria-label="Later: {name}"
      data-tip="A step later"
      disabled={game.shifted_beat(pause, :later) is none}
      on.click={game.shift_pause(index, :later)}
    >
      <Icon name={icons.chevron_right}/>
    </button>
    <button
      class="plain"
      aria-label="Take back: {name}"
      data-tip="Take back"
      on.click={game.remove_pause(index)}
    >
      <Icon name={icons.x}/>
    </button>
  </li>
}

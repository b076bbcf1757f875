import icons { Icon }
import ../state/advice
import ../state/commands
import ../state/game
import ../state/speaker
import ./puzzle_picker { PuzzlePicker }

pub view Masthead() {
  <header class="masthead">
    <h1>"Parades " <i>"at the"</i> " Crossroads"</h1>
    <PuzzlePicker/>
    <button class="ghost" disabled={game.stars == 3} on.click={advice.ask()}>
      <Icon name={icons.lightbulb}/>"Hint"
    </button>
    <button
      class="ghost icon"
      aria-label="Sound"
      data-tip="Sound"
      aria-pressed={speaker.is_on}
      on.click={speaker.toggle()}
    >
      <Icon name={if speaker.is_on { icons.volume_2 } else { icons.volume_x }}/>
    </button>
    <button
      class="ghost icon"
      aria-label="How to play"
      data-tip="How to play"
      on.click={commands.set_help(true)}
    >
      <Icon name={icons.circle_question_mark}/>
    </button>
  </header>
}

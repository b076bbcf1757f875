// The buttons that move the playhead.
import icons { Icon }
import ../state/clock
import ../state/game

pub view Transport() {
  <div class="transport">
    <button class="primary play" on.click={clock.toggle_playing()}>
      if clock.is_playing {
        <Icon name={icons.square}/>"Stop"
      } else {
        <Icon name={icons.play}/>"Play"
      }
    </button>
    <button
      class="ghost icon"
      aria-label="Back to the start"
      data-tip="Back to the start"
      on.click={clock.seek(0)}
    >
      <Icon name={icons.skip_back}/>
    </button>
    <button
      class="ghost icon"
      aria-label="Previous beat"
      data-tip="Previous beat"
      on.click={clock.seek(clock.beat - 1)}
    >
      <Icon name={icons.chevron_left}/>
    </button>
    <button
      class="ghost icon"
      aria-label="Next beat"
      data-tip="Next beat"
      on.click={clock.seek(clock.beat + 1)}
    >
      <Icon name={icons.chevron_right}/>
    </button>
    <button
      class="ghost icon"
      aria-label="Next tangle"
      data-tip="Next tangle"
      disabled={game.show.tangles.is_empty()}
      on.click={clock.seek_next_tangle()}
    >
      <Icon name={icons.zap}/>
    </button>
  </div>
}

// The whole show from left to right, with a lane for each crossing.
import browser
import ../art/cast { crossing_letter }
import ../state/clock
import ../state/dragging
import ../state/game
import ../state/preview
import ../state/viewport
import ./lane { Lane, tooth_under }
import ./ruler { Ruler }

pub view Timeline() {
  <div class="timeline zoom-{viewport.zoom.name}" style.--lanes={game.level.town.crossings.size}>
    <div class="letters" aria-hidden="true">
      for index in 0..game.level.town.crossings.size {
        <b class.tangled={game.show.tangles.any(it => it.crossing == index)}>
          {crossing_letter(index)}
        </b>
      }
    </div>
    <input
      class="sr-only"
      type="range"
      aria-label="Beat"
      min="0"
      max={game.timeline.last_beat}
      value={clock.beat}
      on.input={clock.seek(value)}
    />
    <div
      id="timeline-frame"
      class="frame"
      on.mount={watch_width(element)}
      on.scroll={viewport.note_scroll(event.left)}
    >
      <Track/>
    </div>
  </div>
}

fn watch_width(frame: HTMLElement) {
  ResizeObserver(entries => viewport.note_width(entries[0].content_rect.width)).observe(frame)
}

view Track() {
  <div
    class="track"
    class.dragging={preview.dragged_tooth is not none}
    style.width="{viewport.zoom.percent}%"
    style.min-width="{viewport.least_width}px"
    on.pointerdown={dragging.press(event, tooth_under(event))}
    on.pointermove={dragging.move(event)}
    on.pointerup={dragging.lift(event)}
    on.pointercancel={dragging.interrupt(event)}
  >
    <Ruler/>
    for index, crossing in game.level.town.crossings key index {
      <Lane index={index} crossing={crossing}/>
    }
    <div
      class="playhead"
      style.left="{game.timeline.percent_of(clock.beat)}%"
      style.width="{game.timeline.percent_of(1)}%"
      aria-hidden="true"
    >
      <b>{clock.beat}</b>
    </div>
  </div>
}

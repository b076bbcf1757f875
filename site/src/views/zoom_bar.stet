// The controls that zoom and pan the timeline. A finger needs the slider, since the lanes and the
// ruler are for dragging teeth and the playhead.
import icons { Icon }
import ../state/clock
import ../state/dragging
import ../state/viewport

pub view ZoomBar() {
  <div class="zoom-bar" class.ignored={dragging.is_pointer_down}>
    <input
      type="range"
      aria-label="Pan the timeline"
      min="0"
      max={viewport.last_first_beat}
      value={viewport.first_beat}
      disabled={viewport.zoom == :whole}
      style.--share="{100 * viewport.pan.frame / viewport.pan.track}%"
      on.input={viewport.pan_to(value)}
      // Elsewhere these keys move the playhead.
      on.keydown={if event.key is "ArrowLeft" | "ArrowRight" | "Home" { event.stop_propagation() }}
    />
    <button
      class="ghost icon small"
      aria-label="Zoom out"
      data-tip="Zoom out"
      disabled={viewport.zoom == :whole}
      on.click={viewport.zoom_by(-1, clock.beat)}
    >
      <Icon name={icons.zoom_out}/>
    </button>
    <button
      class="ghost icon small"
      aria-label="Zoom in"
      data-tip="Zoom in"
      disabled={viewport.zoom == :full}
      on.click={viewport.zoom_by(1, clock.beat)}
    >
      <Icon name={icons.zoom_in}/>
    </button>
    <button
      class="ghost icon small"
      aria-label="Whole timeline"
      data-tip="Whole timeline"
      disabled={viewport.zoom == :whole}
      on.click={viewport.zoom_to(:whole, clock.beat)}
    >
      <Icon name={icons.scan}/>
    </button>
  </div>
}

// Moving things along the timeline. A pointer holds either the playhead or a tooth.
import ../rules/combs { ToothId }
import ../rules/stops { Landing, drag_by, parts_per_beat }
import ./clock
import ./game
import ./refusal
import ./speaker

// `pressed_at` is in beats, so it holds if the timeline moves under the pointer. `distance` is in
// parts of a beat, and is none while the press may still be a tap.
data Grip { tooth: ToothId, pressed_at: F64, pressed_y: F64, distance: Int? = none }

// A finger or a pen that has landed beside the teeth, and may yet scroll the page. `x` and `y` are
// in the window, since Play goes on meanwhile and may pan the timeline.
data Touch { pressed_at: F64, x: F64, y: F64, track_top: F64, stops_glide: Bool = false }

// A browser has chosen whether to scroll by the time that a touch has gone this many pixels.
const scroll_slop = 16.0

pub data Drag { tooth: ToothId, landing: Landing }

// Only this pointer is heard, so that a second finger doesn't fight it.
pub var holder: Int? = none
var grip: Grip? = none
var undecided: Touch? = none

pub live drag = if @grip is some(grip) and grip.distance is some(distance) {
  some(Drag {
    tooth: grip.tooth,
    landing: drag_by(game.level.town, game.plan, grip.tooth, distance),
  })
} else {
  none
}

// The change may come from a key, or from another tab.
task cancel_on_change {
  restart on game.plan

  cancel_drag()
}

// After a flick the page glides on. A finger that stops it is no tap, though the page may have
// gone no further under it.
task notice_stopped_glide {
  loop {
    await Window.wait_for(["scroll"])
    before = copy @undecided
    await Window.wait_for(["scrollend"])
    if @undecided is some(touch) and before != touch {
      @undecided = Touch { ..touch, stops_glide: true }
    }
  }
}

// This, `move`, `lift` and `interrupt` take the track's events.
pub fn press(event: PointerEvent, pressed: ToothId?) {
  if event.button != 0 or (@holder is some(other) and other != event.id) { return }
  let_go()
  refusal.dismiss()
  @holder = event.id
  pressed_at = event.x / beat_width(event)
  if pressed is some(tooth) {
    @grip = Grip { tooth, pressed_at, pressed_y: event.y }
    clock.stop()
  } else if event.touch or event.pen {
    @undecided = Touch {
      pressed_at,
      x: event.client_x,
      y: event.client_y,
      track_top: track_top(event),
    }
  } else {
    seek_to(pressed_at)
  }
}

pub fn move(event: PointerEvent) {
  if @holder != event.id { return }
  if @undecided is some(touch) {
    sideways = (event.client_x - touch.x).abs()
    if sideways < scroll_slop or sideways <= (event.client_y - touch.y).abs() { return }
    @undecided = none
  }

  held = @grip else {
    seek_to(event.x / beat_width(event))
    return
  }

  pixels = event.x - held.pressed_at * beat_width(event)
  if held.distance is none and max(pixels.abs(), (event.y - held.pressed_y).abs()) < wobble(event) {
    return
  }

  // Half a pixel is taken off, so that a pointer's rounding can't break a tie the wrong way.
  parts = (pixels - pixels.clamp(-0.5, 0.5)) / beat_width(event) * F64(parts_per_beat)
  @grip = Grip { ..held, distance: parts.round().to_int() else panic("the track has a width") }
}

pub fn lift(event: PointerEvent) {
  if @holder != event.id { return }
  if @drag is some(Drag { tooth, landing }) {
    if landing.stop.plan != game.plan {
      game.set_plan(landing.stop.plan)
    } else if landing.obstacle is some(obstacle) {
      refusal.show(tooth, obstacle)
    }
  } else if @grip is some(held) {
    seek_to(held.pressed_at)
  } else if @undecided is some(touch) {
    finish_touch(touch, event)
  }

  speaker.wake()  // No click follows a finger's drag.
  let_go()
}

// A tap moves the playhead, as does a drag that was too short to follow.
fn finish_touch(touch: Touch, event: PointerEvent) {
  // A quick flick can be over before the browser has interrupted it.
  is_flick = (event.client_y - touch.y).abs() >= scroll_slop
  has_scrolled = (track_top(event) - touch.track_top).abs() >= 0.5
  if is_flick or has_scrolled or touch.stops_glide { return }

  pixels = event.client_x - touch.x
  beats = if pixels.abs() < wobble(event) { 0.0 } else { pixels / beat_width(event) }
  seek_to(touch.pressed_at + beats)
}

pub fn interrupt(event: PointerEvent) {
  if @holder == event.id { let_go() }
}

pub fn cancel_drag() {
  if @grip is not none { let_go() }
}

pub fn let_go() {
  @holder = none
  @grip = none
  @undecided = none
}

// A press that moves fewer pixels than this is a tap.
fn wobble(event: PointerEvent) -> F64 {
  if event.touch { 5.0 } else { 3.0 }
}

fn track_top(event: PointerEvent) -> F64 { event.client_y - event.y }

fn beat_width(event: PointerEvent) -> F64 { event.width / F64(game.last_beat + 1) }

fn seek_to(beats: F64) {
  clock.drag_to(beats.floor().to_int_clamped(0, game.last_beat))
}

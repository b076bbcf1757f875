// What a pointer does on the timeline: it moves the playhead or a tooth, or scrolls the page.
//
// This doesn't use extra/gestures, which takes a second finger for a pinch, and ten pixels of a
// drag for a tap. That's up to three beats on a phone.
import ../rules/combs { ToothId }
import ../rules/stops { Landing, drag_by, parts_per_beat }
import ./clock
import ./game
import ./refusal
import ./speaker

// What a pointer that's down can be doing. Lifting it ends any of these, as each one says.
//
// A gesture that's canceled ends with no further change. All four are canceled when the browser
// interrupts the pointer, or when the help or a puzzle opens. The two that hold a tooth are also
// canceled by Escape, and by any other change of the pauses.
type Gesture =
  // The playhead follows the pointer, and stays where it is on lifting. A mouse that's pressed
  // beside the teeth begins here.
  | scrubbing
  // A finger or a pen has landed beside the teeth, and may yet scroll the page. Going sideways
  // makes it `scrubbing`. Lifting moves the playhead, unless the page has scrolled.
  | undecided(Touch)
  // A tooth has been pressed. Going further than a wobble makes it `dragging`. Lifting is a tap,
  // which moves the playhead.
  | pressing(Grip)
  // The tooth has been pulled by some parts of a beat, and is only previewed there. Lifting makes
  // the change, or says why there's none.
  | dragging(grip: Grip, distance: Int)

// `pressed_at` is in beats, so it holds if the timeline moves under the pointer.
data Grip { tooth: ToothId, pressed_at: F64, pressed_y: F64 }

// `x` and `y` are in the window, since Play goes on meanwhile and may pan the timeline.
data Touch { pressed_at: F64, x: F64, y: F64, track_top: F64, stops_glide: Bool = false }

// Only this pointer is heard, so that a second finger doesn't fight it.
data Hold { pointer: Int, gesture: Gesture }

var hold: Hold? = none

pub live is_pointer_down = @hold is not none

pub data Drag { tooth: ToothId, landing: Landing }

pub live drag = if @hold?.gesture is some(:dragging(grip, distance)) {
  some(Drag { tooth: grip.tooth, landing: landing_of(grip, distance) })
} else {
  none
}

// This, `move`, `lift` and `interrupt` take the track's events.
pub fn press(event: PointerEvent, pressed: ToothId?) {
  if event.button != 0 or (@hold is some(other) and other.pointer != event.id) { return }
  refusal.dismiss()
  pressed_at = beats_along(event)
  if pressed is some(tooth) {
    clock.stop()
    set_gesture(event, :pressing(Grip { tooth, pressed_at, pressed_y: event.y }))
  } else if event.touch or event.pen {
    touch = Touch { pressed_at, x: event.client_x, y: event.client_y, track_top: track_top(event) }
    set_gesture(event, :undecided(touch))
  } else {
    start_scrubbing(event)
  }
}

pub fn move(event: PointerEvent) {
  gesture = gesture_of(event) else return
  match gesture {
    :scrubbing => seek_to(beats_along(event))
    :undecided(touch) => if has_gone_sideways(touch, event) { start_scrubbing(event) }
    :pressing(grip) => if is_past_wobble(grip, event) { pull(grip, event) }
    :dragging(grip, _) => pull(grip, event)
  }
}

pub fn lift(event: PointerEvent) {
  gesture = gesture_of(event) else return
  match gesture {
    :scrubbing => {}
    :undecided(touch) => finish_touch(touch, event)
    :pressing(grip) => seek_to(grip.pressed_at)
    :dragging(grip, distance) => land(grip.tooth, landing_of(grip, distance))
  }

  @hold = none
  speaker.wake()  // No click follows a finger's drag.
}

pub fn interrupt(event: PointerEvent) {
  if gesture_of(event) is not none { cancel_gesture() }
}

pub fn cancel_gesture() { @hold = none }

pub fn cancel_drag() {
  if @hold?.gesture is some(:pressing(_) | :dragging(_, _)) { cancel_gesture() }
}

// The change may come from a key, or from another tab.
task cancel_on_change {
  restart on game.plan

  cancel_drag()
}

// After a flick the page glides on. A finger that stops it is no tap, though the page may have
// gone no further under it.
task notice_stopped_glide {
  loop {
    await Window.wait_for(["scroll"])
    before = copy @hold?.gesture
    await Window.wait_for(["scrollend"])
    if @hold is some(Hold { pointer, gesture: :undecided(touch) }) and before != @hold?.gesture {
      @hold = Hold { pointer, gesture: :undecided(Touch { ..touch, stops_glide: true }) }
    }
  }
}

// This is none unless the event is from the pointer that's heard.
fn gesture_of(event: PointerEvent) -> Gesture? {
  if @hold is some(hold) and hold.pointer == event.id { hold.gesture } else { none }
}

fn set_gesture(event: PointerEvent, gesture: Gesture) {
  @hold = Hold { pointer: event.id, gesture }
}

fn start_scrubbing(event: PointerEvent) {
  set_gesture(event, :scrubbing)
  seek_to(beats_along(event))
}

// A browser has chosen whether to scroll by the time that a touch has gone this many pixels.
const scroll_slop = 16.0

fn has_gone_sideways(touch: Touch, event: PointerEvent) -> Bool {
  sideways = (event.client_x - touch.x).abs()
  sideways >= scroll_slop and sideways > (event.client_y - touch.y).abs()
}

// A tap moves the playhead, as does a drag that was too short to follow.
fn finish_touch(touch: Touch, event: PointerEvent) {
  // A quick flick can be over before the browser has interrupted it.
  is_flick = (event.client_y - touch.y).abs() >= scroll_slop
  has_scrolled = (track_top(event) - touch.track_top).abs() >= 0.5
  if is_flick or has_scrolled or touch.stops_glide { return }

  pixels = event.client_x - touch.x
  is_tap = pixels.abs() < wobble(event)
  beats = if is_tap { 0.0 } else { game.timeline.beats_in(pixels, event.width) }
  seek_to(touch.pressed_at + beats)
}

fn is_past_wobble(grip: Grip, event: PointerEvent) -> Bool {
  max(pixels_pulled(grip, event).abs(), (event.y - grip.pressed_y).abs()) >= wobble(event)
}

fn pixels_pulled(grip: Grip, event: PointerEvent) -> F64 {
  event.x - game.timeline.pixels_in(grip.pressed_at, event.width)
}

fn pull(grip: Grip, event: PointerEvent) {
  pixels = pixels_pulled(grip, event)

  // Half a pixel is taken off, so that a pointer's rounding can't break a tie the wrong way.
  beats = game.timeline.beats_in(pixels - pixels.clamp(-0.5, 0.5), event.width)
  distance = (beats * F64(parts_per_beat)).round().to_int() else panic("the track has a width")
  set_gesture(event, :dragging(grip, distance))
}

fn landing_of(grip: Grip, distance: Int) -> Landing {
  drag_by(game.level.town, game.plan, grip.tooth, distance)
}

fn land(tooth: ToothId, landing: Landing) {
  if landing.stop.plan != game.plan {
    game.set_plan(landing.stop.plan)
  } else if landing.obstacle is some(obstacle) {
    refusal.show(tooth, obstacle)
  }
}

// A press that moves fewer pixels than this is a tap.
fn wobble(event: PointerEvent) -> F64 {
  if event.touch { 5.0 } else { 3.0 }
}

fn beats_along(event: PointerEvent) -> F64 { game.timeline.beats_in(event.x, event.width) }

fn track_top(event: PointerEvent) -> F64 { event.client_y - event.y }

fn seek_to(beats: F64) { clock.drag_to(game.timeline.beat_at(beats)) }

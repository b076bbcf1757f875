// The part of the timeline that's in sight.
//
// This doesn't use extra/zoomable, since the timeline zooms only sideways and keeps dragging for
// the teeth and the playhead, and that package's buttons can't say "Whole timeline".
import ../rules/panning { Pan }
import ./game

// The track is this many percent of its frame, or wider if its beats need it.
pub table Zoom | percent: Int | least_beat_width: Int {
  whole        | 100          | 0
  near         | 140          | 8
  nearer       | 200          | 16
  full         | 280          | 32
}

pub var zoom = Zoom.whole

// The browser does the scrolling, and these two follow it.
var frame_width: Size = 1
var left = 0

pub live least_width = @zoom.least_beat_width * game.timeline.beats()

pub live pan = Pan {
  track: max(@frame_width * @zoom.percent / 100, @least_width),
  frame: @frame_width,
  left: @left,
}

// The first beat that's wholly in sight, now and when panned to the end.
pub live first_beat = game.timeline.first_beat_from(@left, @pan.track)
pub live last_first_beat = game.timeline.first_beat_from(@pan.most(), @pan.track)

// A frame has no width while it's being removed.
pub fn note_width(width: F64) {
  @frame_width = width.round().to_int_clamped(1, Size.max_items())
}

pub fn note_scroll(to: F64) { @left = to.round().to_int_clamped(0, Size.max_items()) }

pub fn zoom_by(steps: Int, playhead: Int) {
  zoom_to(Zoom.all.get(Int(@zoom) + steps) else @zoom, playhead)
}

// The playhead goes in the middle.
pub fn zoom_to(wanted: Zoom, playhead: Int) {
  @zoom = wanted
  bring_into_view(playhead, playhead + 1, margin_percent: 50)
}

pub fn pan_to(beat: Int) {
  scroll(min(game.timeline.x_of(beat, @pan.track), @pan.most()))
}

// Brings some beats into view, with some of the frame to spare on each side.
pub fn bring_into_view(from: Int, until: Int, margin_percent: Int = 25) {
  (start, end) = (game.timeline.x_of(from, @pan.track), game.timeline.x_of(until, @pan.track))
  scroll(@pan.left_to_show(start, end, @frame_width * margin_percent / 100))
}

fn scroll(to: Int) {
  if to == @left { return }
  @left = to
  Window.scroll("timeline-frame", to, 0)
}

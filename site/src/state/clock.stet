// The beat that the player is looking at.
import ../art/music { sounds_on }
import ./game
import ./speaker
import ./viewport

pub var beat = 0
pub var is_playing = false

tested claim 0 <= @beat <= game.timeline.last_beat

// The time that the map is drawn at. It glides after `beat`, and only affects the picture.
pub var drawn_time = 0.0

// The glide covers about two thirds of the way in this time.
const glide_ms = 55.0

// A town of slow parades is played faster, so that it doesn't drag.
live beat_length = 130ms + 170ms / (game.level.town.parades.map(it => Int(it.tempo)).min() else 1)

pub fn stop() { @is_playing = false }

pub fn seek(wanted: Int) {
  drag_to(wanted)
  viewport.bring_into_view(@beat, @beat + 1)
}

// This pans no more than it must, so that the timeline holds still under a pointer.
pub fn drag_to(wanted: Int) {
  stop()
  @beat = wanted.clamp(0, game.timeline.last_beat)
  viewport.bring_into_view(@beat, @beat + 1, margin_percent: 0)
}

// After the last tangle, this goes round to the first.
pub fn seek_next_tangle() {
  tangles = game.show.tangles
  now = @beat
  next = tangles.first_where(it => it.beat > now) else tangles.first() else return
  seek(next.beat)
}

// Goes to the start without a glide, so that the parades aren't seen marching backward.
pub fn rewind() {
  seek(0)
  @drawn_time = 0.0
}

pub fn toggle_playing() {
  if not @is_playing and @beat == game.timeline.last_beat { rewind() }
  @is_playing = not @is_playing
}

task play {
  run while @is_playing

  while @beat < game.timeline.last_beat {
    await sleep(@beat_length)
    @beat += 1
    viewport.bring_into_view(@beat, @beat + 1)
    speaker.play(sounds_on(game.level.town, game.show, @beat))
  }

  @is_playing = false
}

// A stretched timeline can shrink to the playhead, or past it. Play then has no next beat to go to.
task stop_at_end {
  restart on game.timeline.last_beat

  if @beat >= game.timeline.last_beat { drag_to(game.timeline.last_beat) }
}

// The reward for clearing a puzzle is to watch the parades thread through each other.
task play_on_triumph {
  restart on game.triumphs

  if game.triumphs == 0 or wants_stillness() { return }
  rewind()
  @is_playing = true
}

fn wants_stillness() -> Bool { Window.matches_media("(prefers-reduced-motion: reduce)") }

task glide {
  run while @drawn_time != F64(@beat)

  var last_frame = await Window.next_frame()
  loop {
    now = await Window.next_frame()
    gap = (F64(@beat) - @drawn_time) * (-(now - last_frame) / glide_ms).exp()
    last_frame = now
    @drawn_time = if gap.abs() < 0.02 or wants_stillness() { F64(@beat) } else { F64(@beat) - gap }
  }
}

// The beat that the player is looking at.
import ./game

pub var beat = 0

// The time that the map is drawn at. It glides after `beat`, and only affects the picture.
pub var drawn_time = 0.0

// The glide covers about two thirds of the way in this time.
const glide_ms = 55.0

pub fn seek(wanted: Int) { @beat = wanted.clamp(0, game.show.last_beat) }

pub fn wants_stillness() -> Bool { Window.matches_media("(prefers-reduced-motion: reduce)") }

task glide {
  run while @drawn_time != F64(@beat)

  var last_frame = await Window.next_frame()
  loop {
    now = await Window.next_frame()
    gap = (F64(@beat) - @drawn_time) * (-(now - last_frame) / glide_ms).exp()
    last_frame = now
    @drawn_time = if gap.abs() < 0.02 or wants_stillness() { F64(@beat) } else { F64(@beat) - gap }
  }
}

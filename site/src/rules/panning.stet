// How far to pan a timeline that's wider than its frame. All the numbers are in pixels.

// `left` is how much of the track is hidden to the left of the frame.
pub data Pan { track: Size, frame: Size, left: Int }

pub fn Pan.most(self) -> Int { max(@track - @frame, 0) }

// Gives the nearest `left` that shows a stretch of the track, with a margin each side if there's
// room. If the stretch is wider than the frame, its start is shown.
pub fn Pan.left_to_show(self, from: Size, until: Size, margin: Size) -> Int {
  require from <= until <= @track
  claim 0 <= result <= max(@track - @frame, 0)
  claim result <= from and min(until, from + @frame) <= result + @frame

  // What's well in view already isn't moved.
  claim if 0 <= @left <= from - margin and until + margin <= @left + @frame <= @track {
    result == @left
  }

  room = ((@frame - (until - from)) / 2).clamp(0, margin)
  min(max(@left, until + room - @frame), from - room).clamp(0, @most())
}

expect Pan { track: 1000, frame: 100, left: 0 }.left_to_show(500, 510, 20) == 430
expect Pan { track: 1000, frame: 100, left: 900 }.left_to_show(500, 510, 100) == 455

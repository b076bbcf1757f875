// The pauses that a player has given, which never come to more than the puzzle allows.
import ./parade { Parade, Pause }
import ./timeline { Direction }

pub type Plan { pub readonly allowance: Size, pub readonly pauses: List<Pause> }
  claim @pauses.size <= @allowance
  // No pause is wasted by being given twice.
  claim every later in 0..@pauses.size {
    every earlier in 0..later { @pauses[earlier] != @pauses[later] }
  }

pub fn Plan.new(allowance: Size) -> Plan {
  claim result.allowance == allowance and result.pauses.is_empty()

  Plan { allowance, pauses: [] }
}

pub fn Plan.spare(self) -> Size {
  claim @pauses.size + result == @allowance

  @allowance - @pauses.size
}

pub fn Plan.add(edit self, pause: Pause) -> ignorable Bool {
  claim result == (old @spare() > 0 and not old @pauses.has(pause))
  claim @allowance == old @allowance
  claim @pauses == if result { old @pauses + [pause] } else { old @pauses }

  if @spare() == 0 or @pauses.has(pause) { return false }
  @pauses.push(pause)
  true
}

pub fn Plan.remove(edit self, index: Int) {
  require 0 <= index < @pauses.size
  claim @allowance == old @allowance
  claim @pauses == (old @pauses)[..index] + (old @pauses)[index + 1..]

  _ = @pauses.remove(index)
}

// Moves a pause to another beat, unless its group already pauses then.
pub fn Plan.move(edit self, index: Int, beat: Int) -> ignorable Bool {
  require 0 <= index < @pauses.size
  spec wanted = Pause { ..(old @pauses)[index], beat }
  claim result == not (old @pauses).has(wanted)
  claim @allowance == old @allowance and @pauses.size == old @pauses.size
  claim every at, pause in @pauses {
    pause == if result and at == index { wanted } else { (old @pauses)[at] }
  }

  moved = Pause { ..@pauses[index], beat }
  if @pauses.has(moved) { return false }
  @pauses[index] = moved
  true
}

// Gives the nearest of the parade's beats that a pause can move to, past its group's other pauses.
pub fn free_beat(
  parade: Parade,
  pauses: [Pause],
  pause: Pause,
  direction: Direction,
  last_beat: Int,
) -> Int? {
  claim if result is some(beat) {
    0 < beat <= last_beat and not pauses.has(Pause { ..pause, beat })
  }

  // The pause stays on its parade's beats, and goes the way that was asked.
  claim if result is some(beat) {
    (beat - pause.beat) % parade.tempo == 0
      and if direction == :later { beat > pause.beat } else { beat < pause.beat }
  }

  // It goes no further than it must, and is refused only if there's no free beat that way.
  claim if 0 < pause.beat <= last_beat {
    every free in 1..=last_beat {
      if (free - pause.beat) % parade.tempo == 0 and not pauses.has(Pause { ..pause, beat: free }) {
        match direction {
          :later => free <= pause.beat or (result is some(beat) and beat <= free)
          :earlier => free >= pause.beat or (result is some(beat) and beat >= free)
        }
      }
    }
  }

  stride = if direction == :later { Int(parade.tempo) } else { -Int(parade.tempo) }
  var beat = pause.beat + stride
  while pauses.has(Pause { ..pause, beat }) { beat += stride }
  if 0 < beat <= last_beat { beat } else { none }
}

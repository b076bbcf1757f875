// What's kept between visits. Puzzles go by name, so that they can be reordered.
import json { Json }
import ./level { Stars }
import ./parade { Pause }

// `stars` is the best result so far, and `pauses` is how the puzzle was left.
pub data Record { stars: Stars = 0, pauses: List<Pause> = [] }
Record is Json

pub data Progress { open_puzzle: Text = "", records: Map<Text, Record> = Map() }
Progress is Json

pub fn Progress.record_of(self, puzzle: Str) -> Record {
  claim if @records.has(puzzle) { @records.get(puzzle) == result }
  claim if not @records.has(puzzle) { result.stars == 0 and result.pauses.is_empty() }

  @records.get(puzzle) else Record {}
}

pub fn Progress.note(edit self, puzzle: Str, pauses: List<Pause>, stars: Stars) {
  claim @record_of(puzzle).pauses == pauses
  claim @record_of(puzzle).stars == max(stars, old @record_of(puzzle).stars)

  // No star is ever taken away, from any puzzle.
  claim every name, before in old @records { @record_of(name).stars >= before.stars }

  // No other puzzle gains a star, or has its pauses changed.
  claim every other: Text {
    other == puzzle or @records.get(other) == (old @records).get(other)
  }

  @records[puzzle] = Record { stars: max(stars, @record_of(puzzle).stars), pauses }
}

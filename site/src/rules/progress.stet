// What's kept between visits. Puzzles go by name, so that they can be reordered.
import json { Json }
import ./level { Stars }
import ./parade { Pause }

// `stars` is the best result so far, and `pauses` is how the puzzle was left.
pub data Record { stars: Stars = 0, pauses: List<Pause> = [] }
Record is Json

pub data Progress { open_puzzle: Text = "", records: Map<Text, Record> = Map() }
Progress is Json

pub fn Progress.record_of(self, puzzle: Str) -> Record { @records.get(puzzle) else Record {} }

pub fn Progress.note(edit self, puzzle: Str, pauses: List<Pause>, stars: Stars) {
  claim @record_of(puzzle).pauses == pauses
  claim @record_of(puzzle).stars == max(stars, old @record_of(puzzle).stars)

  // No star is ever taken away, from any puzzle.
  claim every name, before in old @records { @record_of(name).stars >= before.stars }

  @records[puzzle] = Record { stars: max(stars, @record_of(puzzle).stars), pauses }
}

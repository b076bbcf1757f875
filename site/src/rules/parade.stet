// What a parade is made of. A position is a count of squares along the parade's route.
import json { Json }

// A group's length is the number of squares that it takes up.
pub table Act | title: Str   | length: Int {
  major       | "Drum major" | 1
  cake        | "Cake"       | 1
  balloon     | "Balloon"    | 1
  elephant    | "Elephant"   | 1
  rocket      | "Rocket"     | 1
  whale       | "Whale"      | 1
  castle      | "Castle"     | 1
  brass       | "Brass band" | 2
  drummers    | "Drummers"   | 2
  flags       | "Flags"      | 2
  ducks       | "Ducks"      | 2
  train       | "Train"      | 2
  dragon      | "Dragon"     | 3
  big_band    | "Big band"   | 3
}

pub fn Act.name_in_sentence(self) -> Text { "the {@title.lower_ascii()}" }

// `start` is the position of the group's head on beat 0.
pub data Group { act: Act, start: Int }

// How many beats go by from one of a parade's steps to the next.
pub type Tempo = Int where 1 <= it <= 4

// A square of the town, counted from its top left corner.
pub data Cell { x: Int, y: Int }

// The groups are listed from the front, and each starts clear of the one ahead of it.
pub data Parade { tempo: Tempo, route: List<Cell>, groups: List<Group> }
  where every i in 1..groups.size {
    groups[i].start <= groups[i - 1].start - groups[i - 1].act.length
  }

pub fn Parade.steps_on(self, beat: Int) -> Bool { beat > 0 and beat % @tempo == 0 }

// Says which group is meant, by its parade's place in the town and its own place in that parade.
pub data GroupId { parade: Int, group: Int }

pub fn GroupId.pause_on(self, beat: Int) -> Pause { Pause { parade: @parade, group: @group, beat } }

// Tells a group to mark time on `beat`, in place of the step that it would take then.
pub data Pause { parade: Int, group: Int, beat: Int }
Pause is Json

pub fn Pause.group_id(self) -> GroupId { GroupId { parade: @parade, group: @group } }

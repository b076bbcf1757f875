// A puzzle, and how an answer to it is rated.
import ./parade { Act, Group, Parade, Pause, Tempo }
import ./plan { Plan }
import ./streets { route_through }
import ./town { Town }

// Every town is this many squares across and down.
pub const town_width = 21
pub const town_height = 11

// A player may use this many more pauses than a puzzle needs, and loses a star for each.
const slack = 2

pub type Par = Int where 1 <= it <= 9
pub type Stars = Int where 0 <= it <= 3

// `par` is the fewest pauses that clear every tangle.
pub data Level { name: Text, tip: Text, par: Par, town: Town }

pub fn Level.allowance(self) -> Size { @par + slack }

pub fn Level.stars(self, pauses: Size, tangled_beats: Size) -> Stars {
  claim (result > 0) == (tangled_beats == 0 and pauses <= @allowance())
  claim (result == 3) == (tangled_beats == 0 and pauses <= @par)

  if tangled_beats > 0 { return 0 }
  (3 - (pauses - @par)).clamp(0, 3)
}

// Makes a plan of saved pauses. They could have been saved by another version, or by hand, so any
// that this puzzle couldn't have been given are left out.
pub fn Level.plan_of(self, pauses: [Pause]) -> Plan {
  last_beat = @town.last_beat(@allowance())
  var plan = Plan(@allowance())
  for pause in pauses {
    parade = @town.parades.get(pause.parade) else continue
    is_on_timeline = parade.steps_on(pause.beat) and pause.beat <= last_beat
    if is_on_timeline and 0 <= pause.group < parade.groups.size { plan.add(pause) }
  }

  plan
}

// Books a parade along a route. Its lineup gives each act and where its head starts.
pub fn book(tempo: Tempo, corners: [(Int, Int)], lineup: [(Act, Int)]) -> Parade {
  groups = lineup.map(((act, start)) => Group { act, start })
  Parade { tempo, route: route_through(corners), groups }
}

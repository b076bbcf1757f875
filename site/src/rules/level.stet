// A puzzle, and how an answer to it is rated.
import ./parade { Act, Group, Parade, Pause, Tempo }
import ./plan { Plan }
import ./streets { route_through }
import ./town { Town }

// Every town is this many squares across and down.
pub const town_width = 21
pub const town_height = 11

// A player may use this many more pauses than a puzzle needs, and loses a star for each.
const slack = 2

pub type Par = Int where 1 <= it <= 9
pub type Stars = Int where 0 <= it <= 3

// `par` is the fewest pauses that clear every tangle.
pub data Level { name: Text, tip: Text, par: Par, town: Town }

pub fn Level.allowance(self) -> Size {
  claim result == @par + 2

  @par + slack
}

pub fn Level.stars(self, pauses: Size, tangles: Size) -> Stars {
  claim (result == 3) == (tangles == 0 and pauses <= @par)
  claim (result == 2) == (tangles == 0 and pauses == @par + 1)
  claim (result == 1) == (tangles == 0 and pauses == @par + 2)

  if tangles > 0 { return 0 }
  (3 - (pauses - @par)).clamp(0, 3)
}

// Whether a pause is for one of the puzzle's groups, on one of its parade's beats in the show.
pub spec fn fits(town: Town, horizon: Int, pause: Pause) -> Bool {
  parade = town.parades.get(pause.parade) else return false
  0 <= pause.group < parade.groups.size
    and 1 <= pause.beat <= horizon
    and pause.beat % parade.tempo == 0
}

// Makes a plan of saved pauses. They could have been saved by another version, or by hand, so any
// that don't fit this puzzle's show are left out. The timeline stretches to the rest.
pub fn Level.plan_of(self, pauses: [Pause]) -> Plan {
  spec town_horizon = @town.horizon(@allowance())
  claim result.allowance == @allowance()

  // Nothing is made up, and nothing that doesn't fit gets in.
  claim every pause in result.pauses { pauses.has(pause) and fits(@town, town_horizon, pause) }

  // A pause that fits is left out only for want of room.
  claim every pause in pauses {
    result.pauses.has(pause)
      or not fits(@town, town_horizon, pause)
      or result.pauses.size == @par + 2
  }

  // A plan of pauses that fit comes back just as it was saved.
  spec is_plan = pauses.size <= @par + 2 and every at, pause in pauses {
    fits(@town, town_horizon, pause) and not pauses[..at].has(pause)
  }

  claim if is_plan { result.pauses == pauses }

  horizon = @town.horizon(@allowance())
  var plan = Plan(@allowance())
  for at, pause in pauses {
    invariant if is_plan { plan.pauses == pauses[..at] }

    parade = @town.parades.get(pause.parade) else continue
    is_in_show = parade.steps_on(pause.beat) and pause.beat <= horizon
    if is_in_show and 0 <= pause.group < parade.groups.size { plan.add(pause) }
  }

  plan
}

// Books a parade along a route. Its lineup gives each act and where its head starts.
pub fn book(tempo: Tempo, corners: [(Int, Int)], lineup: [(Act, Int)]) -> Parade {
  groups = lineup.map(((act, start)) => Group { act, start })
  Parade { tempo, route: route_through(corners), groups }
}

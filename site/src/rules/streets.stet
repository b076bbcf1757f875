// The routes that parades follow, and the crossings where they meet.
import ./parade { Cell, Parade }

// A square of one parade's route.
pub data Spot { parade: Int, position: Int }

// Two spots that are the same square of the town. They're of one parade if its route has a loop.
pub data Crossing { first: Spot, second: Spot }

// Gives every square of a route that runs straight from each corner to the next.
pub fn route_through(corners: [(Int, Int)]) -> List<Cell> {
  claim every corner in corners { result.has(Cell { x: corner.0, y: corner.1 }) }

  // No square is skipped, so one route can't jump over another without crossing it.
  claim every at in 1..result.size {
    (result[at].x - result[at - 1].x).abs() + (result[at].y - result[at - 1].y).abs() == 1
  }

  // It makes no detours: each square is on a straight line from one corner to the next.
  claim every cell in result { is_on_a_leg(corners, cell) }

  var route = List<Cell>()
  for turn, (x, y) in corners {
    invariant every cell in route { is_on_a_leg(corners, cell) }
    invariant if turn == 0 {
      route.is_empty()
    } else {
      route.last() == Cell { x: corners[turn - 1].0, y: corners[turn - 1].1 }
    }

    var at = route.last() else Cell { x, y }
    if route.is_empty() { route.push(at) }
    if at.x != x and at.y != y { panic("streets don't run diagonally") }
    while at.x != x or at.y != y {
      invariant route.last() == at and is_between(corners[max(turn - 1, 0)], at, (x, y))

      at = Cell { x: at.x + (x - at.x).clamp(-1, 1), y: at.y + (y - at.y).clamp(-1, 1) }
      route.push(at)
    }
  }

  route
}

spec fn is_on_a_leg(corners: [(Int, Int)], cell: Cell) -> Bool {
  any turn, corner in corners { is_between(corners[max(turn - 1, 0)], cell, corner) }
}

spec fn is_between(from: (Int, Int), cell: Cell, to: (Int, Int)) -> Bool {
  (from.0 == to.0 or from.1 == to.1)
    and min(from.0, to.0) <= cell.x <= max(from.0, to.0)
    and min(from.1, to.1) <= cell.y <= max(from.1, to.1)
}

pub spec fn is_on_route(parades: [Parade], spot: Spot) -> Bool {
  0 <= spot.parade < parades.size and 0 <= spot.position < parades[spot.parade].route.size
}

// The spots are in order, so that a crossing isn't counted both ways round.
pub spec fn is_crossing(parades: [Parade], first: Spot, second: Spot) -> Bool {
  is_on_route(parades, first)
    and is_on_route(parades, second)
    and (first.parade, first.position) < (second.parade, second.position)
    and parades[first.parade].route[first.position] == parades[second.parade].route[second.position]
}

pub fn cell_at(parades: [Parade], spot: Spot) -> Cell { parades[spot.parade].route[spot.position] }

pub spec fn has_no_repeats(crossings: [Crossing]) -> Bool {
  every at, crossing in crossings { not crossings[..at].has(crossing) }
}

pub fn find_crossings(parades: [Parade]) -> List<Crossing> {
  claim every crossing: Crossing {
    result.has(crossing) == is_crossing(parades, crossing.first, crossing.second)
  }

  claim has_no_repeats(result)

  spots = all_spots(parades)
  var crossings = List<Crossing>()
  for i, first in spots {
    for j, second in spots {
      invariant every found: Crossing {
        crossings.has(found)
          == (is_crossing(parades, found.first, found.second)
            and (spots[..i].has(found.first)
              or (found.first == first and spots[..j].has(found.second))))
      }

      is_in_order = (first.parade, first.position) < (second.parade, second.position)
      if is_in_order and cell_at(parades, first) == cell_at(parades, second) {
        crossings.push(Crossing { first, second })
      }
    }
  }

  crossings
}

fn all_spots(parades: [Parade]) -> List<Spot> {
  claim every spot: Spot { result.has(spot) == is_on_route(parades, spot) }
  claim every at, spot in result { not result[..at].has(spot) }

  var spots = List<Spot>()
  for parade in 0..parades.size {
    for position in 0..parades[parade].route.size {
      invariant every spot: Spot {
        spots.has(spot)
          == (is_on_route(parades, spot) and (spot.parade, spot.position) < (parade, position))
      }

      spots.push(Spot { parade, position })
    }
  }

  spots
}

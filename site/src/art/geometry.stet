// Turns positions on a route into points of the map.
import ../rules/level { town_height, town_width }
import ../rules/parade { Cell }

// The side of a square, in the map's units.
pub const square = 40

pub const frame = "0 0 {town_width * square} {town_height * square}"

// The scenery goes this many squares beyond the town, to fill a frame that's wider or taller.
pub const outskirts = 9

// The streets go much further, so that their ends are never seen.
const horizon = 50

pub data Point { x: F64, y: F64 }

pub fn center_of(cell: Cell) -> Point {
  Point { x: F64(cell.x * square + square / 2), y: F64(cell.y * square + square / 2) }
}

// Before its start and after its end, a route goes straight on.
pub fn cell_along(route: [Cell], position: Int) -> Cell {
  from = position.clamp(0, route.size - 2)
  (a, b) = (route[from], route[from + 1])
  Cell { x: a.x + (b.x - a.x) * (position - from), y: a.y + (b.y - a.y) * (position - from) }
}

fn whole_part(number: F64) -> Int { number.floor().to_int() else panic("not a position") }

fn blend(from: F64, to: F64, part: F64) -> F64 { from + (to - from) * part }

pub fn point_along(route: [Cell], position: F64) -> Point {
  whole = whole_part(position)
  (a, b) = (center_of(cell_along(route, whole)), center_of(cell_along(route, whole + 1)))
  Point { x: blend(a.x, b.x, position - F64(whole)), y: blend(a.y, b.y, position - F64(whole)) }
}

// Where a head is drawn while the picture glides from one beat to another.
pub fn head_at_time(track: [Int], time: F64) -> F64 {
  beat = whole_part(time).clamp(0, track.size - 1)
  blend(F64(track[beat]), F64(track[min(beat + 1, track.size - 1)]), time - F64(beat))
}

// An SVG path along a route, which turns at each corner on the way.
pub fn path_along(route: [Cell], from: F64, to: F64) -> Text {
  var stops: List<F64> = [from]
  for position in whole_part(from) + 1..=whole_part(to) {
    (before, after) = (cell_along(route, position - 1), cell_along(route, position + 1))
    if before.x != after.x and before.y != after.y { stops.push(F64(position)) }
  }

  stops.push(to)
  points = stops.map(stop => point_along(route, stop))
  "M" + points.map(it => "{it.x.to_fixed(1)} {it.y.to_fixed(1)}").join("L")
}

pub fn street_along(route: [Cell]) -> Text {
  path_along(route, F64(-horizon), F64(route.size + horizon))
}

// An SVG path with an arrowhead on each square, which shows the way and makes gaps easy to count.
pub fn arrows_along(route: [Cell]) -> Text {
  var path = ""
  for position in -outskirts..route.size + outskirts {
    (here, next) = (cell_along(route, position), cell_along(route, position + 1))
    (dx, dy) = (4 * (next.x - here.x), 4 * (next.y - here.y))
    tip = point_along(route, F64(position) + 0.05)
    path.add(
      "M{tip.x.to_fixed(0)} {tip.y.to_fixed(0)}m{dy - dx} {-dx - dy}l{dx - dy} {dx + dy}l{-dx - dy} {dx - dy}"
    )
  }

  path
}

// A figure that's going up or down the map faces the way that it last went across, or else will.
pub fn faces_left(route: [Cell], position: F64) -> Bool {
  here = whole_part(position).clamp(0, route.size - 2)
  for at in reverse 0..=here {
    if route[at + 1].x != route[at].x { return route[at + 1].x < route[at].x }
  }

  for at in here..route.size - 1 {
    if route[at + 1].x != route[at].x { return route[at + 1].x < route[at].x }
  }

  false
}

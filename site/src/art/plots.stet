// Decides what stands on each square that isn't a street. A town always gets the same scenery.
import random
import ../rules/level { town_height, town_width }
import ../rules/parade { Cell }
import ../rules/streets { Crossing, cell_at }
import ../rules/town { Town }
import ./geometry { cell_along, outskirts }

// These are the drawings in scenery.stet.
pub type Sight = cottage | townhouse | shop | oak | pines | flowers | crowd

pub data Plot { cell: Cell, sight: Sight, tint: Int }

const tints = 4

// A crossing's sign stands on its lower right corner.
pub fn sign_cell(town: Town, crossing: Crossing) -> Cell {
  cell = cell_at(town.parades, crossing.first)
  Cell { x: cell.x + 1, y: cell.y + 1 }
}

fn street_cells(town: Town) -> Set<Cell> {
  var cells = Set<Cell>()
  for parade in town.parades {
    for position in -outskirts..=parade.route.size + outskirts {
      cells.add(cell_along(parade.route, position))
    }
  }

  cells
}

pub fn lay_out_plots(town: Town) -> List<Plot> {
  streets = street_cells(town)
  var dice = random.new(u64(streets.size))
  signs = town.crossings.map(it => sign_cell(town, it))
  var plots = List<Plot>()
  for y in -outskirts..town_height + outskirts {
    for x in -outskirts..town_width + outskirts {
      cell = Cell { x, y }
      if streets.has(cell) or signs.has(cell) { continue }
      is_by_street = [(1, 0), (-1, 0), (0, 1), (0, -1)].any(((dx, dy)) => streets.has(Cell {
        x: x + dx,
        y: y + dy,
      }))

      sight = sight_for(is_by_street, dice.below(100)) else continue
      plots.push(Plot { cell, sight, tint: dice.below(tints) })
    }
  }

  plots
}

// Houses and onlookers line the streets, and the rest is parkland.
table sight_for(is_by_street: Bool, roll: Int) -> Sight? {
  true  | 0..=17  => :cottage
  true  | 18..=35 => :townhouse
  true  | 36..=47 => :shop
  true  | 48..=65 => :crowd
  true  | 66..=73 => :oak
  false | 0..=11  => :oak
  false | 12..=21 => :pines
  false | 22..=29 => :flowers
  _     | _       => none
}

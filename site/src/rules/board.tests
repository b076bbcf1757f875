// A plain model of the game, which plays SPEC.md out on a board, a square at a time. It knows
// nothing of crossings, and calls none of the code that it's compared with.
import ./parade { Cell, Parade, Pause }

// One square of a group. `place` counts from its head, and `cell` is none outside the town.
pub data Piece { parade: Int, group: Int, place: Int, position: Int, cell: Cell? }

// Gives the pieces on each beat up to `last_beat`.
pub fn play_out(parades: [Parade], pauses: [Pause], last_beat: Int) -> List<List<Piece>> {
  var heads = parades.map(parade => parade.groups.map(group => group.start))
  var boards = List<List<Piece>>()
  for beat in 0..=last_beat {
    var board = List<Piece>()
    for number, parade in parades {
      for index, group in parade.groups {
        edit head = heads[number][index]
        is_paused = pauses.has(Pause { parade: number, group: index, beat })
        is_blocked = board.any(it => it.parade == number and it.position == head + 1)
        if beat > 0 and beat % parade.tempo == 0 and not is_paused and not is_blocked { head += 1 }
        for place in 0..group.act.length {
          position = head - place
          board.push(Piece {
            parade: number,
            group: index,
            place,
            position,
            cell: parade.route.get(position),
          })
        }
      }
    }

    boards.push(board)
  }

  boards
}

// Two pieces on one square. The first is of the earlier parade, or else earlier on the route.
pub data Clash { beat: Int, cell: Cell, first: Piece, second: Piece }

pub fn clashes_in(boards: [List<Piece>]) -> List<Clash> {
  var clashes = List<Clash>()
  for beat, board in boards {
    pieces = board.sorted_by(it => (it.parade, it.position))
    for at, first in pieces {
      cell = first.cell else continue
      for second in pieces[at + 1..] {
        if second.cell == cell { clashes.push(Clash { beat, cell, first, second }) }
      }
    }
  }

  clashes
}

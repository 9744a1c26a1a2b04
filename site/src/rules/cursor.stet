// Where the arrow keys lead. The rack is left of the log, and the order runs below them both.
import ./board { Board, Cell, Grid }
import ./shelves { Slot }

pub type Direction = left | right | up | down

// The cursor stays where it is at the edge of the board.
pub fn moved(board: Board, from: Cell, direction: Direction) -> Cell {
  if from.grid == :order { return along_order(board, from, direction) }
  Slot { shelf, place } = board.slots[from.index]
  row = board.shelves()[shelf]
  (down, across) = match direction {
    :left => (0, -1)
    :right => (0, 1)
    :up => (-1, 0)
    :down => (1, 0)
  }

  if board.slots.find(Slot { shelf: shelf + down, place: place + across }) is some(index) {
    return Cell { grid: from.grid, index }
  }

  match (from.grid, direction) {
    (:rack, :right) => Cell { grid: :log, index: row[0] }
    (:log, :left) => Cell { grid: :rack, index: row[row.size - 1] }
    (:rack, :down) => Cell { grid: :order, index: 0 }
    (:log, :down) => Cell { grid: :order, index: board.pans() - 1 }
    else => from
  }
}

fn along_order(board: Board, from: Cell, direction: Direction) -> Cell {
  last = board.pans() - 1
  match direction {
    :left => Cell { ..from, index: max(from.index - 1, 0) }
    :right => Cell { ..from, index: min(from.index + 1, last) }
    :up => Cell { grid: if from.index * 2 <= last { Grid.rack } else { Grid.log }, index: last }
    :down => from
  }
}

test "the arrows reach every cell, and never leave the board" {
  whole = board.finished([4, 2, 7, 3, 6, 1, 5])
  var reached = Set.of([Cell { grid: :order, index: 3 }])
  for _ in whole.cells() {
    for cell in copy reached {
      for direction in Direction.all { reached.add(moved(whole, cell, direction)) }
    }
  }

  expect reached == Set.of(whole.cells())
}

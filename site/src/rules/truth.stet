// What it means for reasoning about a board to be sound. Only claims use this file.
//
// A `shift` here is any kitchen at closing time. A board is a fragment of the shifts that explain
// it, and a deduction is sound if it holds in every one of them.
import ./board { Board, Cell, Grid, shows }
import ./kitchen { Kitchen }
import ./shelves { Slot, copies, is_on, lists_slots_of }
import ./survey { comes_before }

part proofs/truth

// The number that a shift leaves in a cell.
pub spec fn left_in(shift: Kitchen, slots: [Slot], cell: Cell) -> Int {
  opaque

  if cell.grid == :order { return shift.order.get(cell.index) else 0 }
  slot = slots.get(cell.index) else return 0
  grid = if cell.grid == :rack { shift.rack } else { shift.log }
  if is_on(grid, slot) { grid[slot.shelf][slot.place] } else { 0 }
}

// Whether a shift washed the pans from 1 up, and filled just these slots.
pub spec fn fills(shift: Kitchen, slots: [Slot]) -> Bool {
  opaque

  lists_slots_of(slots, shift.rack) and every pan in shift.order { 1 <= pan <= slots.size }
}

// Whether a shift agrees with a board's shape, and with every number that's written on it.
pub spec fn explains(shift: Kitchen, board: Board) -> Bool {
  fills(shift, board.slots) and every cell: Cell {
    if board.has(cell) and board.at(cell) is some(number) {
      left_in(shift, board.slots, cell) == number
    }
  }
}

// Whether every shift that explains a board has this number in this cell.
pub spec fn forces(board: Board, cell: Cell, number: Int) -> Bool {
  every shift: Kitchen {
    if explains(shift, board) { left_in(shift, board.slots, cell) == number }
  }
}

// Whether no shift at all explains a board.
pub spec fn is_impossible(board: Board) -> Bool {
  every shift: Kitchen { not explains(shift, board) }
}

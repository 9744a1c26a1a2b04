// What's true of the numbers that any shift leaves.
part of truth

pub proof fn has_shape(shift: Kitchen, slots: List<Slot>) {
  require fills(shift, slots)
  claim shift.order.size == slots.size and lists_slots_of(slots, shift.rack)
  claim every slot in slots { is_on(shift.rack, slot) and is_on(shift.log, slot) }
}

pub proof fn reads(shift: Kitchen, slots: List<Slot>, cell: Cell) {
  require fills(shift, slots) and 0 <= cell.index < slots.size

  spec number = left_in(shift, slots, cell)
  claim shift.order.size == slots.size
  claim match cell.grid {
    :rack => shelves.holds(shift.rack, slots[cell.index], number)
    :log => shelves.holds(shift.log, slots[cell.index], number)
    :order => shift.order[cell.index] == number
  }
}

pub proof fn is_in_range(shift: Kitchen, slots: List<Slot>, cell: Cell) {
  require fills(shift, slots) and 0 <= cell.index < slots.size

  about fills(shift, slots), left_in(shift, slots, cell)
  claim 1 <= left_in(shift, slots, cell) <= slots.size

  number = left_in(shift, slots, cell)
  if cell.grid == :rack { prove copies(shift.rack, number) > 0 }
}

// No grid has a number twice.
pub proof fn is_once(shift: Kitchen, slots: List<Slot>, a: Cell, b: Cell) {
  require fills(shift, slots) and 0 <= a.index < slots.size and 0 <= b.index < slots.size
  claim if a.grid == b.grid and left_in(shift, slots, a) == left_in(shift, slots, b) { a == b }

  if a.grid != b.grid or left_in(shift, slots, a) != left_in(shift, slots, b) { return }
  if a.grid != :order {
    shelves.has_one_slot(
      if a.grid == :rack { shift.rack } else { shift.log },
      slots[a.index],
      slots[b.index],
      left_in(shift, slots, a),
    )
  }
}

// Every grid has every number. This is the cell that has one.
pub spec fn home(shift: Kitchen, slots: List<Slot>, grid: Grid, number: Int) -> Cell {
  opaque

  require fills(shift, slots) and 1 <= number <= slots.size
  claim result.grid == grid and 0 <= result.index < slots.size
  claim left_in(shift, slots, result) == number

  cells = range_list(0, slots.size).map(index => Cell { grid, index })
  prove every cell in cells { 1 <= left_in(shift, slots, cell) <= slots.size } by {
    is_in_range(shift, slots, cell)
  }

  prove every a in cells {
    every b in cells {
      if left_in(shift, slots, a) == left_in(shift, slots, b) { a == b }
    }
  } by {
    is_once(shift, slots, a, b)
  }

  proof pigeonhole_in_range(cells, cell => left_in(shift, slots, cell), 1, slots.size + 1)
  cells.first_where(cell => left_in(shift, slots, cell) == number) else never
}

// The rack and the log both increase.
pub proof fn increases(shift: Kitchen, slots: List<Slot>, a: Cell, b: Cell) {
  require fills(shift, slots) and 0 <= a.index < slots.size and 0 <= b.index < slots.size
  require a.grid == b.grid and a.grid != :order and comes_before(slots[a.index], slots[b.index])

  about fills(shift, slots), left_in(shift, slots, a), left_in(shift, slots, b)
  claim left_in(shift, slots, a) < left_in(shift, slots, b)

  shelves.grows(
    if a.grid == :rack { shift.rack } else { shift.log },
    slots[a.index],
    slots[b.index],
  )
}

// What belongs in a blank is a number that its grid doesn't have yet.
pub proof fn is_unused(shift: Kitchen, board: Board, cell: Cell) {
  require explains(shift, board) and board.has(cell) and board.at(cell) is none

  about explains(shift, board), left_in(shift, board.slots, cell)
  spec number = left_in(shift, board.slots, cell)
  claim 1 <= number <= board.pans() and not board.entries(cell.grid).has(some(number))

  if board.entries(cell.grid).find(some(number)) is some(index) {
    other = Cell { grid: cell.grid, index }
    is_once(shift, board.slots, cell, other)
  }
}

// Writing in a shift's own number leaves a board that the shift still explains.
pub proof fn stays_explained(shift: Kitchen, board: Board, written: Board, cell: Cell) {
  require explains(shift, board) and written.slots == board.slots and board.has(cell)
  require written.at(cell) == left_in(shift, board.slots, cell)
  require every other: Cell {
    if board.has(other) and other != cell and written.at(other) is not none {
      written.at(other) == board.at(other)
    }
  }

  claim explains(shift, written)
}

// A board that shows all of a shift is explained by it. So reasoning that's sound for every shift
// is sound for every solved board.
pub proof fn explains_what_shows(shift: Kitchen, board: Board) {
  require shows(board, shift)
  claim explains(shift, board)
}

// A full board shows the shift that explains it.
pub proof fn shows_when_full(shift: Kitchen, board: Board) {
  require explains(shift, board) and board.is_full()
  claim shows(board, shift)

  shelves.lists_one_way(board.slots, shelves.slots_of(shift.rack), shift.rack)
  prove every index, slot in board.slots {
    board.rack[index] == shift.rack[slot.shelf][slot.place]
      and board.log[index] == shift.log[slot.shelf][slot.place]
      and board.order[index] == shift.order[index]
  } by {
    reads(shift, board.slots, Cell { grid: :rack, index })
    reads(shift, board.slots, Cell { grid: :log, index })
    reads(shift, board.slots, Cell { grid: :order, index })
  }
}

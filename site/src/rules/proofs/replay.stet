// A replay of the opening pans does what any shift that starts with them did.
part of replay

spec fn has_opened(so_far: Kitchen, board: Board) -> Bool {
  so_far.order.size <= board.pans() and every at, pan in so_far.order { board.order[at] == pan }
}

proof fn starts_alike(shift: Kitchen, board: Board, so_far: Kitchen) {
  require explains(shift, board) and has_opened(so_far, board)
  claim shift.order.size == board.pans()
  claim shift.racks[so_far.order.size] == so_far.rack
  claim every at, route in so_far.routes { shift.routes[at] == route }

  truth.has_shape(shift, board.slots)
  prove every index, pan in so_far.order { shift.order[index] == pan } by {
    truth.reads(shift, board.slots, Cell { grid: :order, index })
    prove board.at(Cell { grid: :order, index }) == pan
  }

  kitchen.same_start(shift, so_far, so_far.order.size)
}

// The slot that the replay has just filled is the one that the log has for that minute.
proof fn fills_alike(shift: Kitchen, board: Board, so_far: Kitchen, slot: Slot) {
  require explains(shift, board) and has_opened(so_far, board) and so_far.order.size > 0

  spec route = so_far.routes[so_far.order.size - 1]

  require route.size > 0 and slot.shelf == route.size - 1 and slot.place == route[route.size - 1]

  claim board.slots.find(slot) is some(index)
    and left_in(shift, board.slots, Cell { grid: :log, index }) == so_far.order.size

  starts_alike(shift, board, so_far)
  truth.has_shape(shift, board.slots)
  shift.logs(so_far.order.size)
}

proof fn ends_alike(shift: Kitchen, board: Board, so_far: Kitchen, index: Int) {
  require explains(shift, board) and has_opened(so_far, board) and so_far.order.size == board.pans()
  require 0 <= index < board.pans()
  claim so_far.rack.flat_map(row => row).get(index)
    == left_in(shift, board.slots, Cell { grid: :rack, index })

  starts_alike(shift, board, so_far)
  shelves.flattens(board.slots, shift.rack, index)
}

// Rewinding keeps track of the true rack, and never overlooks the true route.
part of rewind

// The size of the pan that ends the shift in a slot.
spec fn size_of(shift: Kitchen, board: Board, index: Int) -> Int {
  left_in(shift, board.slots, Cell { grid: :rack, index })
}

// Whether `shelves` names the pans as they stood after some minutes of a shift.
spec fn names(shift: Kitchen, board: Board, shelves: Shelves, minutes: Int) -> Bool {
  if not 0 <= minutes <= shift.order.size { return false }
  rack = shift.racks[minutes]
  rack.size <= shelves.size and every shelf, row in shelves {
    row.size == length(rack, shelf) and every place, index in row {
      0 <= index < board.pans() and size_of(shift, board, index) == rack[shelf][place]
    }
  }
}

spec fn is_rack_after(board: Board, shelves: Shelves, minutes: Int) -> Bool {
  every shift: Kitchen {
    if explains(shift, board) { names(shift, board, shelves, minutes) }
  }
}

// Whether a shift's pan at position `at` changed this place, on the way to these shelves.
spec fn passes(
  shift: Kitchen,
  board: Board,
  shelves: Shelves,
  at: Int,
  shelf: Int,
  place: Int,
) -> Bool {
  opaque

  explains(shift, board)
    and 0 <= at < shift.order.size
    and names(shift, board, shelves, at + 1)
    and shift.routes[at].get(shelf) == place
}

// Whether `routes` has each true route that comes to this place from left of `limit`.
spec fn has_ways(
  routes: [Route],
  board: Board,
  shelves: Shelves,
  shelf: Int,
  place: Int,
  limit: Int,
) -> Bool {
  every shift: Kitchen {
    every at, route in shift.routes {
      if passes(shift, board, shelves, at, shelf, place)
          and 0 < shelf < route.size
          and route[shelf - 1] < limit {
        routes.has(route[..shelf + 1])
      }
    }
  }
}

proof fn one_shelf_up(
  shift: Kitchen,
  board: Board,
  shelves: Shelves,
  at: Int,
  shelf: Int,
  place: Int,
) {
  require passes(shift, board, shelves, at, shelf, place)

  about passes(shift, board, shelves, at, shelf, place)
  claim explains(shift, board)
    and 0 <= at < shift.order.size
    and shift.routes[at].get(shelf) == place
  claim if shelf > 0 {
    from = shift.routes[at][shelf - 1]
    shelf < shelves.size
      and 0 <= place < shelves[shelf].size
      and place <= from < shelves[shelf - 1].size
      and every left, other in shelves[shelf - 1] {
        pan = size_of(shift, board, shelves[shelf][place])
        if left <= from {
          size_of(shift, board, other) < pan
        } else {
          pan < size_of(shift, board, other)
        }
      }
  }

  // This is why rewinding looks for the largest smaller pan on the shelf above.
  if shelf > 0 {
    was_bumped(shift.racks[at], shift.racks[at + 1], shift.order[at], shift.routes[at], shelf)
  }
}

proof fn passes_above(
  shift: Kitchen,
  board: Board,
  shelves: Shelves,
  at: Int,
  shelf: Int,
  place: Int,
  from: Int,
) {
  require passes(shift, board, shelves, at, shelf, place) and shelf > 0
  claim if shift.routes[at][shelf - 1] == from {
    passes(shift, board, shelves, at, shelf - 1, from)
  }
}

// The log names the end of the true route, which lifts the pan that was washed.
proof fn logged_route(shift: Kitchen, board: Board, shelves: Shelves, minute: Int, logged: Cell) {
  require explains(shift, board) and 1 <= minute and names(shift, board, shelves, minute)
  require logged.grid == :log and board.has(logged) and board.at(logged) == minute

  spec (slot, route) = (board.slots[logged.index], shift.routes[minute - 1])
  claim route.size == slot.shelf + 1
    and passes(shift, board, shelves, minute - 1, slot.shelf, slot.place)
  claim route.size > 0
    and shelves.size > 0
    and 0 <= route[0] < shelves[0].size
    and minute <= board.pans()
  claim size_of(shift, board, shelves[0][route[0]])
    == left_in(shift, board.slots, Cell { grid: :order, index: minute - 1 })

  shift.recall(minute - 1)
}

// The slot that has just filled has no pan right of it or below it.
proof fn logged_corner(shift: Kitchen, board: Board, shelves: Shelves, minute: Int, logged: Cell) {
  require explains(shift, board) and 1 <= minute and names(shift, board, shelves, minute)
  require logged.grid == :log and board.has(logged) and board.at(logged) == minute

  spec slot = board.slots[logged.index]
  claim length(shelves, slot.shelf + 1) <= slot.place == length(shelves, slot.shelf) - 1

  shift.recall(minute - 1)
}

// Whether each pan on a route has moved up a shelf, and the top one has gone.
spec fn is_undone(before: Shelves, after: Shelves, route: Route) -> Bool {
  after.size == before.size and every shelf, row in after {
    row.size == before[shelf].size - Int(shelf == route.size - 1) and every place, index in row {
      if shelf < route.size - 1 and place == route[shelf] {
        before.get(shelf + 1)?.get(route[shelf + 1]) == index
      } else {
        before[shelf][place] == index
      }
    }
  }
}

proof fn undoes(shift: Kitchen, board: Board, before: Shelves, after: Shelves, minute: Int) {
  require 1 <= minute and names(shift, board, before, minute)
  require is_undone(before, after, shift.routes[minute - 1])
  claim names(shift, board, after, minute - 1)

  shift.recall(minute - 1)
}

proof fn names_the_last_rack(shift: Kitchen, board: Board, shelves: Shelves) {
  require explains(shift, board) and numbers_slots(shelves, board.slots)
  claim names(shift, board, shelves, board.pans())

  prove every shelf, row in shift.rack {
    shelf < shelves.size and row.size <= shelves[shelf].size
  } by {
    prove board.slots.has(Slot { shelf, place: row.size - 1 })
  }

  prove every shelf, row in shelves { row.size <= length(shift.rack, shelf) } by {
    prove is_on(shift.rack, board.slots[row[row.size - 1]])
  }
}

// Whether shelves can be rewound, even if the board is wrong: they have a row for each of its rows,
// none is longer than the one above, and each pan is named by one of its slots.
spec fn is_stack(shelves: Shelves, board: Board) -> Bool {
  (every slot in board.slots { 0 <= slot.shelf < shelves.size and 0 <= slot.place })
    and (every shelf in 1..shelves.size { shelves[shelf].size <= shelves[shelf - 1].size })
    and every row in shelves {
      every index in row { 0 <= index < board.pans() }
    }
}

// Whether a route has a pan on each shelf that it comes to.
spec fn runs_through(route: Route, shelves: Shelves) -> Bool {
  0 < route.size <= shelves.size
    and every shelf, place in route { 0 <= place < shelves[shelf].size }
}

// Whether a route ends in a slot with no pan right of it or below it.
spec fn ends_in_corner(route: Route, shelves: Shelves) -> Bool {
  runs_through(route, shelves) and shelves[route.size - 1].size > length(shelves, route.size)
}

proof fn starts_as_stack(board: Board, shelves: Shelves) {
  require numbers_slots(shelves, board.slots)
  claim is_stack(shelves, board)
}

// Why a span may leave room for the blanks on either side of its cell.
part of survey

spec fn are_unused(unused: [Int], board: Board, grid: Grid) -> Bool {
  (every number in 1..=board.pans() { unused.has(number) or board.entries(grid).has(some(number)) })
    and every later in 0..unused.size {
      every earlier in 0..later { unused[earlier] < unused[later] }
    }
}

// Whether these are the indexes of different blanks, all below `limit`.
spec fn are_blanks(indexes: [Int], board: Board, grid: Grid, limit: Int) -> Bool {
  indexes.all_distinct(index => index) and every index in indexes {
    0 <= index < min(limit, board.pans()) and board.entries(grid)[index] is none
  }
}

// Even on a board that's wrong, there's an unused number for each blank.
proof fn has_enough(board: Board, grid: Grid, indexes: [Int], unused: [Int]) {
  require are_unused(unused, board, grid) and are_blanks(indexes, board, grid, board.pans())
  claim indexes.size <= unused.size

  // Each of these blanks and each number gets its own place, in the grid or among the unused.
  pans = board.pans()
  blanks = indexes.map(index => -index)
  items = blanks + range_list(1, pans + 1)

  pigeonhole_in_range(
    items,
    item => place_for(item, board.entries(grid), unused),
    0,
    pans + unused.size,
  )
}

spec fn place_for(item: Int, entries: [Int?], unused: [Int]) -> Int {
  opaque

  claim if item <= 0 {
    result == -item
  } else if 0 <= result < entries.size {
    entries[result] is some(number) and number == item
  } else if entries.size <= result < entries.size + unused.size {
    unused[result - entries.size] == item
  } else {
    not unused.has(item)
      and every entry in entries { not (entry is some(number) and number == item) }
  }

  if item <= 0 { return -item }
  if entries.find_where(entry => entry is some(number) and number == item) is some(at) { return at }
  entries.size + (unused.find(item) else unused.size)
}

// Different blanks hold different unused numbers, so a range that has them all is at least as long.
proof fn blanks_need_room(
  shift: Kitchen,
  board: Board,
  grid: Grid,
  indexes: [Int],
  numbers: [Int],
) {
  require explains(shift, board) and are_blanks(indexes, board, grid, board.pans())
  require every index in indexes {
    numbers.has(left_in(shift, board.slots, Cell { grid, index }))
  }

  claim indexes.size <= numbers.size

  prove every a in indexes {
    every b in indexes {
      a == b
        or left_in(shift, board.slots, Cell { grid, index: a })
          != left_in(shift, board.slots, Cell { grid, index: b })
    }
  } by {
    truth.is_once(shift, board.slots, Cell { grid, index: a }, Cell { grid, index: b })
  }

  pigeonhole(indexes, index => left_in(shift, board.slots, Cell { grid, index }), numbers)
}

proof fn leaves_smaller(shift: Kitchen, board: Board, cell: Cell, unused: [Int], earlier: [Int]) {
  require explains(shift, board)
    and cell.grid != :order
    and board.has(cell)
    and board.at(cell) is none
  require are_unused(unused, board, cell.grid)
    and are_blanks(earlier, board, cell.grid, board.pans())
  require every index in earlier { comes_before(board.slots[index], board.slots[cell.index]) }
  claim earlier.size < unused.size and unused[earlier.size..].has(left_in(shift, board.slots, cell))

  rank = unused.find(left_in(shift, board.slots, cell)) else never
  prove every index in earlier {
    unused[..rank].has(left_in(shift, board.slots, Cell { ..cell, index }))
  } by {
    truth.is_unused(shift, board, Cell { ..cell, index })
  }

  blanks_need_room(shift, board, cell.grid, earlier, unused[..rank])
}

proof fn leaves_larger(shift: Kitchen, board: Board, cell: Cell, unused: [Int], later: [Int]) {
  require explains(shift, board)
    and cell.grid != :order
    and board.has(cell)
    and board.at(cell) is none
  require are_unused(unused, board, cell.grid) and are_blanks(later, board, cell.grid, board.pans())
  require every index in later { comes_before(board.slots[cell.index], board.slots[index]) }
  claim later.size < unused.size
    and unused[..unused.size - later.size].has(left_in(shift, board.slots, cell))

  rank = unused.find(left_in(shift, board.slots, cell)) else never
  prove every index in later {
    unused[rank + 1..].has(left_in(shift, board.slots, Cell { ..cell, index }))
  } by {
    truth.is_unused(shift, board, Cell { ..cell, index })
  }

  blanks_need_room(shift, board, cell.grid, later, unused[rank + 1..])
}

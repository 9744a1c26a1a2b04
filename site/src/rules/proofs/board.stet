// What follows from comparing boards a cell at a time.
part of board

proof fn keeps_entry(some_of: Board, whole: Board, cell: Cell) {
  require some_of.is_part_of(whole) and some_of.has(cell)
  claim some_of.at(cell) is none or whole.at(cell) == some_of.at(cell)
}

pub proof fn same_cells(a: Board, b: Board) {
  require a.is_part_of(b) and b.is_part_of(a)
  claim a == b

  prove every grid: Grid { a.entries(grid) == b.entries(grid) } by {
    prove every index in 0..a.pans() { a.entries(grid)[index] == b.entries(grid)[index] } by {
      keeps_entry(a, b, Cell { grid, index })
      keeps_entry(b, a, Cell { grid, index })
    }
  }

  prove a.entries(:rack) == b.entries(:rack)
    and a.entries(:log) == b.entries(:log)
    and a.entries(:order) == b.entries(:order)
}

// What a fuller board has in a blank isn't anywhere else in that grid.
pub proof fn has_room(some_of: Board, whole: Board, cell: Cell, number: Int) {
  require some_of.is_part_of(whole)
    and some_of.has(cell)
    and some_of.at(cell) is none
    and whole.at(cell) == number
  claim some_of.is_open(cell, number)

  if some_of.entries(cell.grid).find(some(number)) is some(index) {
    keeps_entry(some_of, whole, Cell { ..cell, index })
  }
}

// A shift leaves only one board.
proof fn shows_one(a: Board, first: Kitchen, b: Board, second: Kitchen) {
  require shows(a, first) and shows(b, second) and first.order == second.order
  claim a == b

  kitchen.order_decides(first, second)
}

// A grid with one blank lacks a number, since the others can't hold them all.
proof fn lacks_one(entries: [Int?], pans: Int) {
  require is_tidy(entries, pans) and entries.has(none)
  claim any number in 1..=pans { not entries.has(some(number)) }

  if every number in 1..=pans { entries.has(some(number)) } {
    pigeonhole(range_list(0, pans + 1), n => if n == 0 { none } else { some(n) }, entries)
  }
}

// And it lacks no other, since with that one in the blank it would have them all.
proof fn lacks_no_other(entries: [Int?], pans: Int, number: Int) {
  require is_tidy(entries, pans) and 1 <= number <= pans and not entries.has(some(number))
  require any blank in 0..pans {
    every index, entry in entries { (entry is none) == (index == blank) }
  }

  claim every other in 1..=pans { other == number or entries.has(some(other)) }

  pigeonhole_in_range(entries, entry => entry else number, 1, pans + 1)
}

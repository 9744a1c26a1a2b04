// The three linked grids as a player sees them, with any number of cells still blank.
import ./kitchen { Kitchen }
import ./shelves { Shelves, Slot, has_no_gaps, holds, is_stacked, read_slots, slots_of }

part proofs/board

pub type Grid = rack | log | order

// In the rack and the log, `index` counts slots in reading order. In the order, it counts minutes
// from 0.
pub data Cell { grid: Grid, index: Int }

// A number for a cell, which may or may not be the true one.
pub data Guess { cell: Cell, number: Int }

pub type Board {
  pub readonly slots: List<Slot>,
  pub readonly rack: List<Int?>,
  pub readonly log: List<Int?>,
  pub readonly order: List<Int?>,
}
  // No grid ever has a number twice, or one that's out of range.
  claim is_tidy(@rack, @slots.size) and is_tidy(@log, @slots.size) and is_tidy(@order, @slots.size)

  // The slots make rows, and no row is longer than the one above it.
  claim has_no_gaps(@slots) and is_stacked(@slots)

pub spec fn is_tidy(entries: [Int?], pans: Int) -> Bool {
  entries.size == pans and every at, entry in entries {
    if entry is some(number) {
      1 <= number <= pans and every other in 0..pans { other == at or entries[other] != entry }
    }
  }
}

// Whether a grid is full, and each number is smaller than the ones just right of it and below it.
pub spec fn increases(entries: [Int?], slots: [Slot]) -> Bool {
  entries.size == slots.size and every a, first in slots {
    every b, second in slots {
      entries[a] is some(low)
        and entries[b] is some(high)
        and if leads(first, second) { low < high }
    }
  }
}

spec fn leads(first: Slot, second: Slot) -> Bool {
  (second.shelf - first.shelf, second.place - first.place) is (0, 1) | (1, 0)
}

// Whether a board has the kitchen's order, and the same pan and minute in each of its slots.
pub spec fn shows(board: Board, ending: Kitchen) -> Bool {
  board.order == ending.order.map(pan => some(pan))
    and board.slots == slots_of(ending.rack)
    and every index, slot in board.slots {
      board.rack[index] == ending.rack[slot.shelf][slot.place]
        and board.log[index] == ending.log[slot.shelf][slot.place]
    }
}

// The board that a whole shift leaves. The order has to have each size from 1 up, once.
pub fn finished(order: [Int]) -> Board {
  require order.all(pan => 1 <= pan <= order.size)
  claim result.order == order.map(pan => some(pan)) and result.is_full()
  claim increases(result.rack, result.slots) and increases(result.log, result.slots)
  claim shows(result, kitchen.after(order))

  ending = kitchen.after(order)
  slots = slots_of(ending.rack)
  prove has_no_gaps(slots) and is_stacked(slots) by { shelves.leaves_no_gaps(slots, ending.rack) }
  Board {
    slots,
    rack: read_slots(ending.rack, slots),
    log: read_slots(ending.log, slots),
    order: order.map(pan => some(pan)),
  }
}

// A board is solved when replaying its order reproduces both grids exactly.
pub fn Board.is_solved(self) -> Bool {
  claim if result { shows(self, kitchen.after(@opening())) }
  claim if result {
    @is_full() and increases(@rack, @slots) and increases(@log, @slots)
  }

  // And a right answer is never turned down.
  claim every shift: Kitchen {
    if shows(self, shift) { result }
  } by {
    prove every at, pan in shift.order { @order[at] == pan }
    prove @opening() == shift.order
    shows_one(self, shift, finished(@opening()), kitchen.after(@opening()))
  }

  order = @opening()
  order.size == @pans() and self == finished(order)
}

pub fn Board.is_full(self) -> Bool { not (@rack.has(none) or @log.has(none) or @order.has(none)) }

pub fn Board.pans(self) -> Int { @slots.size }

pub fn Board.entries(self, grid: Grid) -> [Int?] {
  match grid {
    :rack => @rack
    :log => @log
    :order => @order
  }
}

pub fn Board.has(self, cell: Cell) -> Bool { 0 <= cell.index < @pans() }

pub fn Board.at(self, cell: Cell) -> Int? { @entries(cell.grid)[cell.index] }

// Whether a cell is blank, and this is one of the numbers that its grid doesn't have yet.
pub spec fn Board.is_open(self, cell: Cell, number: Int) -> Bool {
  @has(cell)
    and @at(cell) is none
    and 1 <= number <= @pans()
    and not @entries(cell.grid).has(some(number))
}

// Whether another board has this one's shape, and every number that this one has.
pub spec fn Board.is_part_of(self, whole: Board) -> Bool {
  @slots == whole.slots and every cell: Cell {
    if @has(cell) and @at(cell) is some(number) { whole.at(cell) == number }
  }
}

// The cell of a grid that holds a number.
pub fn Board.find(self, grid: Grid, number: Int) -> Cell? {
  Cell { grid, index: try @entries(grid).find(some(number)) }
}

pub fn Board.cells_of(self, grid: Grid) -> List<Cell> {
  claim every cell: Cell { result.has(cell) == (cell.grid == grid and @has(cell)) } by {
    prove if @has(cell) { result[cell.index] == Cell { grid, index: cell.index } }
  }

  List.filled_by(@pans(), index => Cell { grid, index })
}

pub fn Board.cells(self) -> List<Cell> { @cells_of(:rack) + @cells_of(:log) + @cells_of(:order) }

pub fn Board.blanks(self) -> List<Cell> {
  claim every cell: Cell { result.has(cell) == (@has(cell) and @at(cell) is none) }

  @cells().filter(cell => @at(cell) is none)
}

// The numbers that a grid doesn't have yet, from the smallest up.
pub fn Board.unused(self, grid: Grid) -> List<Int> {
  claim every number: Int {
    result.has(number) == (1 <= number <= @pans() and not @entries(grid).has(some(number)))
  }

  claim every later in 0..result.size {
    every earlier in 0..later { result[earlier] < result[later] }
  }

  List.filled_by(@pans(), at => at + 1).filter(number => not @entries(grid).has(some(number)))
}

// Whether a cell is blank, and no other in its grid is.
pub spec fn Board.is_only_blank(self, cell: Cell) -> Bool {
  @has(cell) and @at(cell) is none and every other: Cell {
    if other.grid == cell.grid and @has(other) and @at(other) is none { other == cell }
  }
}

// If a grid is down to one blank, that cell and the number that's left for it.
pub fn Board.last_number(self, grid: Grid) -> Guess? {
  claim every cell: Cell {
    (result?.cell == cell) == (cell.grid == grid and @is_only_blank(cell))
  }

  claim if result is some(last) {
    every number: Int { @is_open(last.cell, number) == (number == last.number) }
  }

  cells = @cells_of(grid)
  blank = try cells.first_where(cell => @at(cell) is none)
  if cells.any(cell => cell != blank and @at(cell) is none) { return none }

  // Exactly one number is unused, by counting.
  proof lacks_one(@entries(grid), @pans())
  number = @unused(grid)[0]
  proof lacks_no_other(@entries(grid), @pans(), number)
  Guess { cell: blank, number }
}

// Whether cells of two different grids are about the same slot, the same pan or the same minute.
pub fn Board.are_linked(self, a: Cell, b: Cell) -> Bool {
  match (a.grid, b.grid) {
    (:rack, :log) => a.index == b.index
    (:rack, :order) => @at(a) is not none and @at(a) == @at(b)
    (:log, :order) => @at(a) == b.index + 1
    else => a.grid != b.grid and @are_linked(b, a)
  }
}

// The washing order as far as its first blank.
pub fn Board.opening(self) -> List<Int> {
  claim result.size <= @pans() and every at, pan in result { @order[at] == pan }
  claim result.size == @pans() or @order[result.size] is none

  var pans = List<Int>()
  for entry in @order {
    pan = entry else break
    pans.push(pan)
  }

  pans
}

// Whether each of the slots has its own index on these shelves, and there's nothing else there.
pub spec fn numbers_slots(shelves: Shelves, slots: [Slot]) -> Bool {
  (every index, slot in slots { holds(shelves, slot, index) }) and every shelf, row in shelves {
    every place, index in row {
      0 <= index < slots.size and (slots[index].shelf, slots[index].place) == (shelf, place)
    }
  }
}

// The indexes of the slots, a shelf at a time.
pub fn Board.shelves(self) -> Shelves {
  claim numbers_slots(result, @slots)

  var shelves = Shelves()
  for index, slot in @slots {
    invariant if index == 0 {
      shelves.is_empty()
    } else {
      shelves.size == @slots[index - 1].shelf + 1
        and shelves[shelves.size - 1].size == @slots[index - 1].place + 1
    }

    if slot.place == 0 { shelves.push([]) }
    shelves[slot.shelf].push(index)
  }

  shelves
}

// Sets or clears a cell. There's only one of each number, so it leaves the cell that had it.
pub fn Board.write(edit self, cell: Cell, entry: Int?) {
  require @has(cell) and 1 <= (entry else 1) <= @pans()
  claim @slots == old @slots and @at(cell) == entry
  claim every other: Cell {
    if @has(other) and other != cell {
      was = (old self).at(other)
      @at(other) == (if other.grid == cell.grid and was == entry { none } else { was })
    }
  }

  match cell.grid {
    :rack => move(edit @rack, cell.index, entry)
    :log => move(edit @log, cell.index, entry)
    :order => move(edit @order, cell.index, entry)
  }
}

fn move(edit entries: List<Int?>, index: Int, entry: Int?) {
  if entries.find(entry) is some(previous) { entries[previous] = none }
  entries[index] = entry
}

pub fn Board.with_entry(self, cell: Cell, entry: Int?) -> Board {
  var changed = copy self
  changed.write(cell, entry)
  changed
}

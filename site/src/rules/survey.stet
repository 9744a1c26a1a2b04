// What a board allows before anyone thinks about bumping: each number is used once, and the rack
// and the log both increase.
import ./board { Board, Cell, Grid }
import ./shelves { Slot }

// The least and the most that something could be. It's empty if nothing fits.
pub data Span { least: Int, most: Int }

pub fn Span.is_empty(self) -> Bool { @least > @most }

pub fn Span.has(self, number: Int) -> Bool { @least <= number <= @most }

// Whether one slot has to hold less than another, since it's neither lower nor further right.
pub fn comes_before(first: Slot, second: Slot) -> Bool {
  first != second and first.shelf <= second.shelf and first.place <= second.place
}

// A board, with the span of each of its cells.
pub type Survey { pub readonly board: Board, spans: List<List<Span>> }

pub fn Survey.new(take board: Board) -> Survey {
  spans = Grid.all.map(grid => spans_of(board, grid))
  Survey { board, spans }
}

pub fn Survey.span(self, cell: Cell) -> Span { @spans[Int(cell.grid)][cell.index] }

// Whether a cell holds a number, or is blank and has room for it.
pub fn Survey.allows(self, cell: Cell, number: Int) -> Bool {
  if @board.at(cell) is some(held) { return held == number }
  @span(cell).has(number) and @board.find(cell.grid, number) is none
}

// The cells of a grid that allow a number.
pub fn Survey.homes(self, grid: Grid, number: Int) -> List<Cell> {
  @board.cells_of(grid).filter(cell => @allows(cell, number))
}

// A blank cell in which no number fits.
pub fn Survey.dead_end(self, grid: Grid) -> Cell? {
  Cell { grid, index: try @spans[Int(grid)].find_where(span => span.is_empty()) }
}

fn spans_of(board: Board, grid: Grid) -> List<Span> {
  entries = board.entries(grid)
  unused = board.unused(grid)
  var spans = List.filled_by(entries.size, index => match entries[index] {
    some(number) => Span { least: number, most: number }
    none => Span { least: unused[0], most: unused[unused.size - 1] }
  })

  if grid != :order {
    raise_floors(edit spans, board.slots, entries, unused)
    lower_ceilings(edit spans, board.slots, entries, unused)
  }

  spans
}

// A blank has to beat every slot before it, and to leave a smaller number for each blank there.
fn raise_floors(edit spans: [Span], slots: [Slot], entries: [Int?], unused: [Int]) {
  for index, slot in slots {
    if entries[index] is not none { continue }
    var floor = 0, blanks = 0
    for other in 0..index {
      if not comes_before(slots[other], slot) { continue }
      floor = max(floor, spans[other].least)
      if entries[other] is none { blanks += 1 }
    }

    spans[index].least = unused[blanks..].first_where(number => number > floor) else slots.size + 1
  }
}

// This mirrors `raise_floors`, from the far corners inward.
fn lower_ceilings(edit spans: [Span], slots: [Slot], entries: [Int?], unused: [Int]) {
  for index, slot in reverse slots {
    if entries[index] is not none { continue }
    var ceiling = slots.size + 1, blanks = 0
    for other in index + 1..slots.size {
      if not comes_before(slot, slots[other]) { continue }
      ceiling = min(ceiling, spans[other].most)
      if entries[other] is none { blanks += 1 }
    }

    spans[index].most = unused[..unused.size - blanks].last_where(number => number < ceiling) else 0
  }
}

// The filled cells that are out of order with another in their grid.
pub fn misplaced(board: Board) -> List<Cell> {
  board.cells().filter(cell => {
    cell.grid != :order
      and board.cells_of(cell.grid)
        .any(other => is_upset(board, cell, other) or is_upset(board, other, cell))
  })
}

fn is_upset(board: Board, first: Cell, second: Cell) -> Bool {
  low = board.at(first) else return false
  high = board.at(second) else return false
  comes_before(board.slots[first.index], board.slots[second.index]) and low > high
}

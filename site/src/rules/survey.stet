// What a board allows before anyone thinks about bumping: each number is used once, and the rack
// and the log both increase.
import ./board { Board, Cell, Grid }
import ./kitchen { Kitchen }
import ./shelves { Slot }
import ./truth { explains, is_impossible, left_in }

part proofs/survey

// The least and the most that something could be. It's empty if nothing fits.
pub data Span { least: Int, most: Int }

pub fn Span.is_empty(self) -> Bool { @least > @most }

pub fn Span.has(self, number: Int) -> Bool { @least <= number <= @most }

// Whether one slot has to hold less than another, since it's neither lower nor further right.
pub fn comes_before(first: Slot, second: Slot) -> Bool {
  first != second and first.shelf <= second.shelf and first.place <= second.place
}

// A board, with the span of each of its cells.
pub type Survey { pub readonly board: Board, spans: List<List<Span>> }
  claim @spans.size == 3 and every grid: Grid { are_sound(@spans[Int(grid)], @board, grid) }

// Whether each cell's span has the number that belongs there, whichever shift it was.
spec fn are_sound(spans: [Span], board: Board, grid: Grid) -> Bool {
  spans.size == board.pans() and every shift: Kitchen {
    if explains(shift, board) {
      every index, span in spans { span.has(left_in(shift, board.slots, Cell { grid, index })) }
    }
  }
}

pub fn Survey.new(take board: Board) -> Survey {
  claim never panics
  claim result.board == board

  spans = Grid.all.map(grid => spans_of(board, grid))
  Survey { board, spans }
}

pub fn Survey.span(self, cell: Cell) -> Span {
  claim every shift: Kitchen {
    if explains(shift, @board) { result.has(left_in(shift, @board.slots, cell)) }
  }

  @spans[Int(cell.grid)][cell.index]
}

// Whether a cell holds a number, or is blank and has room for it.
pub fn Survey.allows(self, cell: Cell, number: Int) -> Bool {
  claim every shift: Kitchen {
    if explains(shift, @board) and left_in(shift, @board.slots, cell) == number { result }
  }

  if @board.at(cell) is some(held) { return held == number }
  @span(cell).has(number) and @board.find(cell.grid, number) is none
}

// The cells of a grid that allow a number.
pub fn Survey.homes(self, grid: Grid, number: Int) -> List<Cell> {
  claim every cell in result {
    cell.grid == grid and @board.has(cell) and @allows(cell, number)
  }

  claim every shift: Kitchen {
    if explains(shift, @board) and 1 <= number <= @board.pans() {
      result.has(truth.home(shift, @board.slots, grid, number))
    }
  }

  @board.cells_of(grid).filter(cell => @allows(cell, number))
}

// A blank cell in which no number fits.
pub fn Survey.dead_end(self, grid: Grid) -> Cell? {
  claim if result is not none { is_impossible(@board) }

  Cell { grid, index: try @spans[Int(grid)].find_where(span => span.is_empty()) }
}

fn spans_of(board: Board, grid: Grid) -> List<Span> {
  claim are_sound(result, board, grid)

  entries = board.entries(grid)
  unused = board.unused(grid)
  proof if entries.find(none) is some(blank) { has_enough(board, grid, [blank], unused) }
  var spans = List.filled_by(entries.size, index => match entries[index] {
    some(number) => Span { least: number, most: number }
    none => Span { least: unused[0], most: unused[unused.size - 1] }
  })

  if grid != :order {
    raise_floors(edit spans, board, grid, unused)
    lower_ceilings(edit spans, board, grid, unused)
  }

  spans
}

// A blank has to beat every slot before it, and to leave a smaller number for each blank there.
fn raise_floors(edit spans: [Span], board: Board, grid: Grid, unused: [Int]) {
  proved require grid != :order
    and are_unused(unused, board, grid)
    and are_sound(spans, board, grid)
  claim are_sound(spans, board, grid)

  slots = board.slots
  entries = board.entries(grid)
  for index, slot in slots {
    invariant are_sound(spans, board, grid)

    if entries[index] is not none { continue }
    var floor = 0, blanks = 0
    spec var counted = List<Int>()
    for other in 0..index {
      invariant counted.size == blanks and are_blanks(counted, board, grid, other)
      invariant every shift: Kitchen {
        if explains(shift, board) { floor < left_in(shift, slots, Cell { grid, index }) }
      }

      if not comes_before(slots[other], slot) { continue }
      floor = max(floor, spans[other].least)
      if entries[other] is none {
        blanks += 1
        spec counted = counted + [other]
      }
    }

    prove every shift: Kitchen {
      if explains(shift, board) {
        blanks < unused.size and unused[blanks..].has(left_in(shift, slots, Cell { grid, index }))
      }
    } by {
      leaves_smaller(shift, board, Cell { grid, index }, unused, counted)
    }

    proof has_enough(board, grid, counted, unused)
    spans[index].least = unused[blanks..].first_where(number => number > floor) else slots.size + 1
  }
}

// This mirrors `raise_floors`, from the far corners inward.
fn lower_ceilings(edit spans: [Span], board: Board, grid: Grid, unused: [Int]) {
  proved require grid != :order
    and are_unused(unused, board, grid)
    and are_sound(spans, board, grid)
  claim are_sound(spans, board, grid)

  slots = board.slots
  entries = board.entries(grid)
  for index, slot in reverse slots {
    invariant are_sound(spans, board, grid)

    if entries[index] is not none { continue }
    var ceiling = slots.size + 1, blanks = 0
    spec var counted = List<Int>()
    for other in index + 1..slots.size {
      invariant counted.size == blanks and are_blanks(counted, board, grid, other)
      invariant every shift: Kitchen {
        if explains(shift, board) { left_in(shift, slots, Cell { grid, index }) < ceiling }
      }

      if not comes_before(slot, slots[other]) { continue }
      ceiling = min(ceiling, spans[other].most)
      if entries[other] is none {
        blanks += 1
        spec counted = counted + [other]
      }
    }

    prove every shift: Kitchen {
      if explains(shift, board) {
        blanks < unused.size
          and unused[..unused.size - blanks].has(left_in(shift, slots, Cell { grid, index }))
      }
    } by {
      leaves_larger(shift, board, Cell { grid, index }, unused, counted)
    }

    proof has_enough(board, grid, counted, unused)
    spans[index].most = unused[..unused.size - blanks].last_where(number => number < ceiling) else 0
  }
}

// The filled cells that are out of order with another in their grid.
pub fn misplaced(board: Board) -> List<Cell> {
  // Right entries are never marked.
  claim every shift: Kitchen {
    if explains(shift, board) { result.is_empty() }
  }

  board.cells().filter(cell => {
    cell.grid != :order
      and board.cells_of(cell.grid)
        .any(other => is_upset(board, cell, other) or is_upset(board, other, cell))
  })
}

fn is_upset(board: Board, first: Cell, second: Cell) -> Bool {
  claim every shift: Kitchen {
    if explains(shift, board) and first.grid == second.grid and first.grid != :order { not result }
  }

  low = board.at(first) else return false
  high = board.at(second) else return false
  comes_before(board.slots[first.index], board.slots[second.index]) and low > high
}

import ./board { Board }
import ./helpers { Pans, masked, random_boards }

const order = [4, 2, 7, 3, 6, 1, 5]

fn tried(board: Board, grid: Grid, index: Int, number: Int) -> Breach? {
  cell = Cell { grid, index }
  breach_near(Survey(board.with_entry(cell, number)), cell, number)
}

test "a smaller pan has to fill a lower shelf than the minute before" {
  board = masked(order, "... .. ..", ".3. .. ..", "..73...")
  expect tried(board, :log, 2, 4)
    == Breach { pair: Pair { kind: :minutes, first: 3 }, must_be_lower: true }
  expect tried(board, :log, 4, 4) is none
}

test "a larger pan can't fill a lower shelf than the minute before" {
  board = masked(order, "... .. ..", "... .. ..", "42.....")
  flipped = board.with_entry(Cell { grid: :order, index: 1 }, 6)
  expect tried(flipped, :log, 3, 2)
    == Breach { pair: Pair { kind: :minutes, first: 1 }, must_be_lower: false }
  expect tried(board, :log, 3, 2) is none
}

test "the largest pan is known to be larger than a blank" {
  board = masked(order, "... .. ..", ".3. .. ..", "..7....")
  expect tried(board, :log, 2, 4) is not none
}

test "the next size up is on a lower shelf only if it was washed earlier" {
  board = masked(order, ".3. .. 4.", "... .. ..", "...3...")
  expect tried(board, :order, 4, 4)
    == Breach { pair: Pair { kind: :sizes, first: 3 }, must_be_lower: false }
  expect tried(board, :order, 0, 4) is none
}

test "a true number never breaches a pair" (pans: Pans, seed: Int) {
  (whole, shown) = random_boards(pans, seed)
  for cell in whole.cells() {
    expect tried(shown, cell.grid, cell.index, whole.at(cell) else 0) is none
  }
}

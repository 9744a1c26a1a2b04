import ./helpers { all_orders, masked }

const order = [4, 2, 7, 3, 6, 1, 5]

test "a finished board lists its slots in reading order" {
  board = finished(order)
  expect board.rack.filter_map(it => it) == [1, 3, 5, 2, 6, 4, 7]
  expect board.log.filter_map(it => it) == [1, 3, 5, 2, 4, 6, 7]
  expect board.shelves() == [[0, 1, 2], [3, 4], [5, 6]]
  expect board.slots[4] == Slot { shelf: 1, place: 1 }
}

test "writing a number moves it within its own grid" {
  var board = masked(order, "1.5 .. ..", "..5 .. ..", "42.3...")
  board.write(Cell { grid: :rack, index: 4 }, 5)
  expect board.rack == [some(1), none, none, none, some(5), none, none]
  expect board.find(:log, 5) == Cell { grid: :log, index: 2 }
  expect board.unused(:rack) == [2, 3, 4, 6, 7]
  expect board.opening() == [4, 2]
}

test "a board with a blank isn't solved" {
  whole = finished(order)
  expect whole.is_solved()
  for cell in whole.cells() { expect not whole.with_entry(cell, none).is_solved() }
}

test "only one order solves a rack and a log" {
  whole = finished([3, 5, 1, 4, 2])
  for other in all_orders(5) {
    var board = copy whole
    for index, pan in other { board.write(Cell { grid: :order, index }, pan) }
    expect board.is_solved() == (other == [3, 5, 1, 4, 2])
  }
}

test "only a grid with one blank has a last number, which needn't be in order" {
  var board = masked(order, "135 26 47", "1.5 24 6.", "42.3615")
  expect board.last_number(:rack) is none and board.last_number(:log) is none
  expect board.last_number(:order) == Guess { cell: Cell { grid: :order, index: 2 }, number: 7 }
  board.write(Cell { grid: :log, index: 1 }, 7)
  expect board.last_number(:log) == Guess { cell: Cell { grid: :log, index: 6 }, number: 3 }
}

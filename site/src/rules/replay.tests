import ./helpers { Pans, masked, random_boards }

const order = [4, 2, 7, 3, 6, 1, 5]

test "the opening minutes fill in the log, and nothing after a blank does" {
  replay = run(masked(order, "... .. ..", "... .. ..", "4273.15"))
  expect replay.findings.map(it => (it.cell.grid, it.cell.index, it.number))
    == [(:log, 0, 1), (:log, 3, 2), (:log, 1, 3), (:log, 4, 4)]
  expect replay.clash is none
}

test "a whole order gives both grids" {
  var board = masked(order, "... .. ..", "... .. ..", "4273615")
  for finding in run(board).findings { board.write(finding.cell, finding.number) }
  expect board.is_solved()
}

test "a minute that the log has elsewhere is a clash" {
  board = masked(order, "... .. ..", "... 2. ..", "4......")
  rising = board.with_entry(Cell { grid: :order, index: 1 }, 6)
  expect run(rising).clash
    == :contradicts(Finding { cell: Cell { grid: :log, index: 1 }, number: 2, minute: 2 })
}

test "a pan with no slot to go to is a clash" {
  var board = masked(order, "... .. ..", "... .. ..", ".......")
  for index in 0..4 { board.write(Cell { grid: :order, index }, index + 1) }
  expect run(board).clash == :overflows(4)
}

test "a rack that the order doesn't leave is a clash" {
  var board = masked(order, "... .. ..", "135 24 67", "4273615")
  board.write(Cell { grid: :rack, index: 1 }, 2)
  expect run(board).clash
    == :contradicts(Finding { cell: Cell { grid: :rack, index: 1 }, number: 3, minute: 7 })
}

test "part of a true board gives only true findings" (pans: Pans, seed: Int) {
  (whole, shown) = random_boards(pans, seed)
  replay = run(shown)
  expect replay.clash is none
  for finding in replay.findings { expect whole.at(finding.cell) == finding.number }
}

import ./helpers { Pans, masked, random_boards }

const order = [4, 2, 7, 3, 6, 1, 5]

fn outcomes(rack: Str, log: Str, washed: Str) -> List<Outcome> {
  turns(Survey(masked(order, rack, log, washed))).map(turn => turn.outcome)
}

test "rewinding stops where the log runs out" {
  expect outcomes("135 26 47", "... .. 67", ".......")
    == [:lifts([2, 1, 1]), :lifts([0, 0, 0]), :unlogged]
}

test "a pan of unknown size can climb, if there's only one way up" {
  expect outcomes("..5 .6 ..", "... .. .7", ".......")[0] == :lifts([2, 1, 1])
  expect outcomes("... .. ..", "... .. .7", ".......") == [:unclear([[1, 1, 1], [2, 1, 1]])]
}

test "the order can choose between two ways up" {
  expect outcomes(".3. .. ..", "... .. .7", ".......") == [:unclear([[1, 1, 1], [2, 1, 1]])]
  expect outcomes(".3. .. ..", "... .. .7", "......5")[0] == :lifts([2, 1, 1])
}

test "an order that disagrees is a clash" {
  board = masked(order, "135 26 47", "... .. .7", ".......")
  wrong_pan = board.with_entry(Cell { grid: :order, index: 6 }, 3)
  wrong_minute = board.with_entry(Cell { grid: :order, index: 0 }, 5)
  for wrong in [wrong_pan, wrong_minute] {
    expect turns(Survey(wrong)).map(turn => turn.outcome) == [:clashes([[2, 1, 1]])]
  }
}

test "a last minute that isn't in a corner can't be undone" {
  board = masked(order, "135 26 47", "... .. ..", ".......")
  for index in [0, 1, 4, 5] {
    expect turns(Survey(board.with_entry(Cell { grid: :log, index }, 7)))[0].outcome == :blocked
  }
}

test "the next turn is the latest whose pan is still to be written" {
  turn = next_turn(Survey(masked(order, "135 26 47", "135 24 67", ".....15"))) else panic("none")
  expect turn.minute == 5

  // The pans 2 3 6 and 4 7 are named by where they end the shift.
  expect turn.shelves == [[3, 1, 4], [5, 6], []]
}

test "finished grids rewind to the whole order" (pans: Pans, seed: Int) {
  (whole, _) = random_boards(pans, seed)
  var board = copy whole
  for cell in whole.cells_of(:order) { board.write(cell, none) }
  lifted = turns(Survey(board)).map(turn => match turn.outcome {
    :lifts(route) => board.at(turn.lifted(route))
    else => none
  })

  expect lifted.reversed() == whole.order
}

test "part of a true board never clashes, or lifts the wrong pan" (pans: Pans, seed: Int) {
  (whole, shown) = random_boards(pans, seed)
  for turn in turns(Survey(shown)) {
    expect turn.outcome is not :blocked | :clashes(_)
    if turn.outcome is :lifts(route) {
      expect whole.at(turn.lifted(route)) == whole.at(turn.washed())
    }
  }
}

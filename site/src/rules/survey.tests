import ./helpers { Pans, masked, random_boards }

const order = [4, 2, 7, 3, 6, 1, 5]

fn options(survey: Survey, grid: Grid, index: Int) -> List<Int> {
  List.filled_by(7, at => at + 1).filter(number => survey.allows(Cell { grid, index }, number))
}

test "an empty grid leaves room for the slots before and after each one" {
  survey = Survey(masked(order, "... .. ..", "... .. ..", "......."))
  expect options(survey, :rack, 0) == [1]
  expect options(survey, :rack, 1) == [2, 3, 4]
  expect options(survey, :log, 4) == [4, 5, 6]
  expect options(survey, :log, 6) == [6, 7]
  expect options(survey, :order, 0) == [1, 2, 3, 4, 5, 6, 7]
}

test "clues narrow their neighbors, and use their numbers up" {
  survey = Survey(masked(order, "..5 .. 4.", "... .. ..", "..7...."))
  expect options(survey, :rack, 3) == [2, 3]
  expect options(survey, :rack, 4) == [6]
  expect options(survey, :order, 0) == [1, 2, 3, 4, 5, 6]
  expect survey.homes(:rack, 7) == [Cell { grid: :rack, index: 6 }]
  expect survey.dead_end(:rack) is none
}

test "a wrong entry can leave a slot with nothing that fits" {
  board = masked(order, "1.. .. ..", "... .. ..", ".......")
  squeezed = board.with_entry(Cell { grid: :rack, index: 2 }, 2)
  expect Survey(squeezed).dead_end(:rack) == Cell { grid: :rack, index: 1 }
}

test "both cells of a pair that's out of order are misplaced, even with a gap between them" {
  board = masked(order, "... .. 4.", "... .. ..", "42.....")
  expect misplaced(board).is_empty()
  expect misplaced(board.with_entry(Cell { grid: :rack, index: 0 }, 5)).map(it => it.index)
    == [0, 5]
  expect misplaced(board.with_entry(Cell { grid: :rack, index: 1 }, 5)).is_empty()
}

test "the true number is always allowed" (pans: Pans, seed: Int) {
  (whole, shown) = random_boards(pans, seed)
  survey = Survey(shown)
  expect misplaced(shown).is_empty()
  for cell in whole.cells() { expect survey.allows(cell, whole.at(cell) else 0) }
}

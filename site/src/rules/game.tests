import random
import ./board { Grid }
import ./puzzle { Level }

// Its clues are pan 4 in rack slot 3, minutes 3 and 4 in log slots 2 and 3, and pan 3 washed last.
fn first_game() -> Game { Game(puzzle.generate(:breakfast, 1)) }

fn guess(grid: Grid, index: Int, number: Int) -> Guess {
  Guess { cell: Cell { grid, index }, number }
}

test "a clue can't be overwritten, erased or moved, and nothing lands off the board" {
  var game = first_game()
  game.erase(Cell { grid: :rack, index: 3 })
  game.erase(Cell { grid: :rack, index: 5 })
  for refused in [guess(:rack, 3, 2), guess(:rack, 1, 4), guess(:log, 5, 1), guess(:log, 0, 6)] {
    game.write(refused)
    game.toggle_note(refused)
  }

  expect game == first_game()
}

test "writing a number a second time moves it" {
  var game = first_game()
  game.write(guess(:order, 0, 2))
  game.write(guess(:rack, 1, 2))
  game.write(guess(:order, 1, 2))
  expect game.entries() == [guess(:rack, 1, 2), guess(:order, 1, 2)]
}

test "a note hides while its number is used, and erasing takes the number before the notes" {
  var game = first_game()
  cell = Cell { grid: :order, index: 0 }
  for number in [5, 1, 2, 1] { game.toggle_note(Guess { cell, number }) }
  expect game.notes_in(cell) == [2, 5]
  game.write(guess(:order, 0, 5))
  expect game.notes_in(cell) == [2]
  game.erase(cell)
  expect game.notes_in(cell) == [2, 5]
  game.erase(cell)
  expect game.notes_in(cell).is_empty()
}

test "a hint points out a wrong entry first" {
  var game = first_game()
  expect game.hint() is some(:step(_, _))
  game.write(guess(:rack, 0, 2))
  expect game.hint() == :mistake(guess(:rack, 0, 2))
}

test "following the hints mends any mess, and solves the puzzle" {
  var rng = random.new(1)
  for level in Level.all {
    var game = Game(puzzle.generate(level, 2))
    for cell in rng.sample(game.board.blanks(), 6) {
      game.write(Guess { cell, number: 1 + rng.below(level.pans) })
    }

    while game.hint() is some(hint) {
      match hint {
        :mistake(wrong) => game.erase(wrong.cell)
        :step(step, _) => game.write(step.guess())
      }
    }

    expect game.board.is_solved()
  }
}

test "the hints solve the puzzles in which right entries can leave the engine stuck" {
  for (level, number, entries) in [
    (Level.dinner, 9423, [guess(:order, 7, 8)].list()),
    (Level.banquet, 7191, [guess(:rack, 4, 12), guess(:log, 11, 12), guess(:order, 6, 6)].list()),
  ] {
    var game = Game(puzzle.generate(level, number))
    for entry in entries { game.write(entry) }
    expect not hints.recovered(game.board, level.skill).is_solved()
    while game.hint() is some(:step(step, _)) { game.write(step.guess()) }
    expect game.board.is_solved()
  }
}

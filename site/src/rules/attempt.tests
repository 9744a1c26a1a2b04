import random
import ./puzzle { Level }

// Some entries, most of them wrong, inside `open` suppositions.
fn messy(level: Level, open: Int, seed: Int) -> Attempt {
  var rng = random.new(seed), attempt = Attempt(Game(puzzle.generate(level, 2)))
  for depth in 0..=open {
    if depth > 0 { attempt.suppose() }
    var next = copy attempt.game
    for cell in rng.sample(next.puzzle.clues.blanks(), 3) {
      next.write(Guess { cell, number: 1 + rng.below(level.pans) })
    }

    attempt.play(next)
  }

  attempt
}

test "while nothing is marked, the hint is the game's own" {
  var attempt = messy(:lunch, 0, each(0..20))
  for _ in 0..2 {
    expect attempt.hint() == attempt.game.hint()
    attempt.suppose()
  }
}

test "following the hints mends any mess of suppositions, and solves the puzzle" {
  var attempt = messy(each(Level.breakfast, Level.dinner), each(1..=3), each(0..5))
  while attempt.hint() is some(hint) {
    var next = copy attempt.game
    match hint {
      :mistake(wrong) if attempt.mark(wrong.cell) is some(number) => {
        attempt.drop_from(number)
        continue
      }
      :mistake(wrong) => next.erase(wrong.cell)
      :step(step, _) => next.write(step.guess())
    }

    attempt.play(next)
  }

  expect attempt.game.board.is_solved() and attempt.starts.is_empty()
}

fn in_log(index: Int, number: Int) -> Guess { Guess { cell: Cell { grid: :log, index }, number } }

// The first breakfast, with the log 1 2 3 4 and a blank that has been erased.
fn one_short() -> Attempt {
  var attempt = Attempt(Game(puzzle.generate(:breakfast, 1)))
  expect attempt.enter(in_log(0, 1)) is none
  expect attempt.enter(in_log(1, 2)) == in_log(4, 5)
  attempt.erase(Cell { grid: :log, index: 4 })
  attempt
}

test "a write that's refused, or that changes nothing, leaves the last blank alone" {
  var attempt = one_short()
  for guess in [in_log(1, 2), in_log(1, 3), in_log(2, 5), in_log(5, 5)] {
    expect attempt.enter(guess) is none and attempt == one_short()
  }
}

test "a marked grid gets its last number once a write takes its marks away" {
  var attempt = one_short()
  attempt.suppose()
  expect attempt.enter(Guess { cell: Cell { grid: :rack, index: 0 }, number: 1 }) is none
  expect attempt.enter(in_log(1, 5)) is none
  expect attempt.enter(in_log(1, 2)) == in_log(4, 5)
  expect attempt.mark(Cell { grid: :log, index: 4 }) == 1
  attempt.drop()
  expect attempt == one_short()
}

test "right entries in any order get three right last numbers, and win" {
  var attempt = Attempt(Game(puzzle.generate(each(Level.breakfast, Level.dinner), 2)))
  solution = copy attempt.game.puzzle.solution
  var rng = random.new(each(0..5)), written = 0
  while not attempt.game.board.is_full() {
    cell = rng.sample(attempt.game.board.blanks(), 1)[0]
    number = solution.at(cell) else panic("a solution is full")
    if attempt.enter(Guess { cell, number }) is some(last) {
      expect solution.at(last.cell) == last.number
      written += 1
    }
  }

  expect written == 3 and attempt.game.board.is_solved()
}

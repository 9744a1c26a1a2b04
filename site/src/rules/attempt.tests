import random
import ./puzzle { Level }

// Some entries, most of them wrong, inside `open` suppositions.
fn messy(level: Level, open: Int, seed: Int) -> Attempt {
  var rng = random.new(seed), attempt = Attempt(Game(puzzle.generate(level, 2)))
  for depth in 0..=open {
    if depth > 0 { attempt.suppose() }
    var next = copy attempt.game
    for cell in rng.sample(next.puzzle.clues.blanks(), 3) {
      next.enter(Guess { cell, number: 1 + rng.below(level.pans) })
    }

    attempt.play(next)
  }

  attempt
}

test "while nothing is marked, the hint is the game's own" {
  var attempt = messy(:lunch, 0, each(0..20))
  for _ in 0..2 {
    expect attempt.hint() == attempt.game.hint()
    attempt.suppose()
  }
}

test "following the hints mends any mess of suppositions, and solves the puzzle" {
  var attempt = messy(each(Level.breakfast, Level.dinner), each(1..=3), each(0..5))
  while attempt.hint() is some(hint) {
    var next = copy attempt.game
    match hint {
      :mistake(wrong) if attempt.mark(wrong.cell) is some(number) => {
        attempt.drop_from(number)
        continue
      }
      :mistake(wrong) => next.erase(wrong.cell)
      :step(step, _) => next.enter(step.guess())
    }

    attempt.play(next)
  }

  expect attempt.game.board.is_solved() and attempt.starts.is_empty()
}

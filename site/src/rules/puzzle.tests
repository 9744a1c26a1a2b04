import ./helpers

fn written(entries: [Int?]) -> Text {
  entries.map(entry => entry.map(number => number.hex(1)) else ".").join("")
}

fn clues_of(level: Level) -> Text {
  clues = generate(level, 1).clues
  Grid.all.map(grid => written(clues.entries(grid))).join(" ")
}

// Saved games and shared links name a puzzle only by its level and number.
test "the first puzzle of each level never changes" {
  expect Level.all.map(clues_of) == [
    "...4. ..34. ....3",
    "....4.. .....6. .3.1...",
    "......37. ...84.57. .58...6..",
    "..8..6..4... .3.......9.7 ...2.b...ca9",
  ]
}

// A slow count of the orders that agree with the clues, which shares nothing with the hint engine.
// It only gives up on a start that has already broken a clue in the order or the log.
fn count_solutions(clues: Board, start: List<Int>) -> Int {
  so_far = kitchen.after(start)
  for shelf, row in so_far.log {
    for place, minute in row {
      index =
        clues.slots.find_where(slot => (slot.shelf, slot.place) == (shelf, place)) else return 0
      if (clues.log[index] else minute) != minute { return 0 }
      if (clues.log.find(some(minute)) else index) != index { return 0 }
    }
  }

  if start.size == clues.pans() {
    for index, pan in so_far.rack.flatten() {
      if (clues.rack[index] else pan) != pan { return 0 }
    }

    return 1
  }

  next = if clues.order[start.size] is some(pan) { [pan].list() } else { clues.unused(:order) }
  next.filter(pan => not start.has(pan)).sum(pan => count_solutions(clues, start + [pan]))
}

test "a puzzle has exactly one solution" {
  set_time_limit(120s)
  for (level, count) in [
    (Level.breakfast, 40),
    (Level.lunch, 40),
    (Level.dinner, 12),
    (Level.banquet, 3),
  ] {
    for number in 1..=count {
      expect count_solutions(generate(level, number).clues, []) == 1
    }
  }
}

test "the slow count sees every solution" {
  blank = helpers.masked([3, 5, 1, 4, 2], ".. .. .", ".. .. .", ".....")
  expect count_solutions(blank, []) == 25
}

test "a puzzle fits the page, and has a fragment of each grid" {
  set_time_limit(120s)
  for level in Level.all {
    for number in [1, 2, 3, 4, 5, 9999] {
      clues = generate(level, number).clues
      expect clues.pans() == level.pans
      expect clues.slots.all(slot => slot.shelf < 4 and slot.place < 5)
      for grid in Grid.all {
        expect level.pans / 2 <= clues.unused(grid).size < level.pans
      }
    }
  }
}

// A player fills cells in their own order, and a hint is best when it uses all that they've
// written. In rare puzzles the engine can't, and `Game.hint` falls back on the puzzle's own steps.
test "extra true entries don't leave the engine stuck in the first ten shifts" {
  set_time_limit(120s)
  var rng = random.new(7)
  for level in Level.all {
    for number in 1..=10 {
      puzzle = generate(level, number)
      for _ in 0..30 {
        var board = copy puzzle.clues
        for cell in rng.sample(board.blanks(), 1 + rng.below(6)) {
          board.write(cell, puzzle.solution.at(cell))
        }

        expect hints.recovered(board, level.skill) == puzzle.solution
      }
    }
  }
}

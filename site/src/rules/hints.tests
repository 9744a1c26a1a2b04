import ./helpers { Pans, all_orders, masked, random_boards }

const order = [4, 2, 7, 3, 6, 1, 5]
const plain = Skill { trials: 0, knows_pairs: false }
const patient = Skill { trials: 1, knows_pairs: false }
const expert = Skill { trials: 3, knows_pairs: true }

fn first_step(rack: Str, log: Str, washed: Str, skill: Skill) -> Step {
  next_step(masked(order, rack, log, washed), skill) else panic("the engine is stuck")
}

test "sorting comes before rewinding" {
  expect first_step(".35 26 47", "135 24 67", ".......", expert) == Step {
    cell: Cell { grid: :rack, index: 0 },
    number: 1,
    reason: :only_answer(:which_number, []),
  }
}

test "a number with one place to go is put there" {
  expect first_step("13. .. ..", "1.. .. ..", ".......", plain) == Step {
    cell: Cell { grid: :rack, index: 3 },
    number: 2,
    reason: :only_answer(:which_cell, []),
  }
}

test "rewinding fills the order from the rack" {
  step = first_step("135 26 47", "135 24 67", ".......", plain)
  expect (step.cell, step.number) == (Cell { grid: :order, index: 6 }, 5)
  expect step.reason is :rewound(_, [2, 1, 1])
}

test "rewinding fills the rack from the order" {
  step = first_step("13. 2. ..", "135 24 67", "......5", plain)
  expect (step.cell, step.number) == (Cell { grid: :rack, index: 2 }, 5)
}

test "replaying fills the log from the order" {
  expect first_step("1.. .. ..", "1.. .. ..", "42.....", plain)
    == Step { cell: Cell { grid: :log, index: 3 }, number: 2, reason: :replayed(2) }
}

test "the engine doesn't guess between two corners that would both lift the last pan" {
  expect next_step(masked(order, "135 26 47", "1.. .. ..", "......5"), patient) is none
}

test "a trial needs the skill for it" {
  board = masked(order, "135 26 47", "1.5 .. .7", ".....15")
  expect next_step(board, plain) is none
  step = next_step(board, patient) else panic("the engine is stuck")
  expect (step.cell, step.number) == (Cell { grid: :log, index: 4 }, 4)

  // If minute 6 had filled that slot, it would have washed pan 6 and not pan 1.
  :only_answer(_, [trial]) = step.reason else panic("there should be one trial")
  expect trial.guess.number == 6 and trial.objection is :rewind(_, [[2, 1]])
}

test "a full board has no next step" {
  expect next_step(masked(order, "135 26 47", "135 24 67", "4273615"), expert) is none
}

test "every step from part of a true board is true, and fills a blank" (pans: Pans, seed: Int) {
  (whole, shown) = random_boards(pans, seed)
  taken = steps(shown, expert)
  for step in taken {
    expect whole.at(step.cell) == step.number and shown.at(step.cell) is none
  }

  expect recovered(shown, expert).blanks().size == shown.blanks().size - taken.size
}

test "the first step is true on every board of four pans, whichever cells are blank" {
  set_time_limit(120s)
  for washed in all_orders(4) {
    whole = board.finished(washed)
    cells = whole.cells()
    for blanks in 0..1 << cells.size {
      var shown = copy whole
      for bit, cell in cells {
        if (blanks >> bit) & 1 == 1 { shown.write(cell, none) }
      }

      if next_step(shown, expert) is some(step) { expect whole.at(step.cell) == step.number }
    }
  }
}

test "nothing objects to a true guess" (pans: Pans, seed: Int) {
  (whole, shown) = random_boards(pans, seed)
  for cell in shown.blanks() {
    expect objection_to(shown, Guess { cell, number: whole.at(cell) else 0 }, expert) is none
  }
}

// The hint engine. It finds the easiest cell that a board forces, and says why. It never sees the
// solution.
import ./board { Board, Cell, Grid, Guess }
import ./kitchen { Kitchen }
import ./pairs
import ./replay
import ./rewind { Turn }
import ./shelves { Route }
import ./survey { Survey }
import ./truth { explains, forces, left_in }

part proofs/hints

// How hard the engine may think. `trials` is how many wrong guesses one step may have to rule out.
pub data Skill { trials: Int, knows_pairs: Bool }

// What goes wrong once a guess is written in.
pub type Objection =
  | dead_end(Cell)
  | breach(pairs.Breach)
  | replay(replay.Clash)
  | rewind(turn: Turn, routes: List<Route>)

pub data Trial { guess: Guess, objection: Objection }

// A step can ask which number goes in a cell, or which cell a number goes in.
pub type Question = which_number | which_cell

pub type Reason =
  // Sorting leaves a few answers to the question, and these trials rule out all but one.
  | only_answer(question: Question, trials: List<Trial>)
  | rewound(turn: Turn, route: Route)
  | replayed(minute: Int)

pub data Step { cell: Cell, number: Int, reason: Reason }

pub fn Step.guess(self) -> Guess { Guess { cell: @cell, number: @number } }

pub fn Step.trials(self) -> List<Trial> {
  if @reason is :only_answer(_, trials) { trials } else { [] }
}

// A question, and the answers that sorting allows. Exactly one of them is true.
data Choice { question: Question, answers: List<Guess> }

// A step fills a blank with a number that its grid lacks, and that no shift could have otherwise.
pub spec fn is_sound(step: Step, board: Board) -> Bool {
  board.is_open(step.cell, step.number) and forces(board, step.cell, step.number)
}

// Whether a choice is about blanks, and has a true answer whichever shift it was.
spec fn is_fair(choice: Choice, board: Board) -> Bool {
  (every guess in choice.answers { board.is_open(guess.cell, guess.number) })
    and every shift: Kitchen {
      if explains(shift, board) {
        any guess in choice.answers { left_in(shift, board.slots, guess.cell) == guess.number }
      }
    }
}

pub fn next_step(board: Board, skill: Skill) -> Step? {
  claim never panics except ["deep recursion"]
  claim if result is some(step) { is_sound(step, board) }

  survey = Survey(board)
  if choices_on(survey, 1).first() is some(choice) and choice.answers is [only] {
    return Step { cell: only.cell, number: only.number, reason: :only_answer(choice.question, []) }
  }

  if (by_rewinding(survey) else by_replaying(board)) is some(step) { return step }
  for choice in choices_on(survey, skill.trials.saturating_add(1)) {
    if by_trials(board, choice, skill) is some(step) { return step }
  }

  none
}

// Whether `filled` is `board` with just these steps written in.
pub spec fn is_after(filled: Board, board: Board, taken: [Step]) -> Bool {
  board.is_part_of(filled)
    and (every step in taken {
      filled.has(step.cell) and filled.at(step.cell) == step.number
    })
    and every cell: Cell {
      if board.has(cell) and board.at(cell) is none and filled.at(cell) is not none {
        any step in taken { step.cell == cell }
      }
    }
}

// Whether each step is the one that the engine finds once those before it are written in.
pub spec fn are_in_turn(taken: [Step], board: Board, skill: Skill) -> Bool {
  every at, step in taken {
    every filled: Board {
      if is_after(filled, board, taken[..at]) {
        is_sound(step, filled) and next_step(filled, skill) == step
      }
    }
  }
}

// The steps that the engine takes, one after another, until it's stuck or the board is full.
pub fn steps(board: Board, skill: Skill) -> List<Step> {
  claim are_in_turn(result, board, skill)
  claim every filled: Board {
    if is_after(filled, board, result) { next_step(filled, skill) is none }
  }

  claim terminates

  var taken = List<Step>(), filled = copy board
  while next_step(filled, skill) is some(step) {
    invariant are_in_turn(taken, board, skill) and is_after(filled, board, taken)
    decreases filled.rack.count_of(none) + filled.log.count_of(none) + filled.order.count_of(none)

    proof takes_one_more(filled, board, taken, step, skill)
    filled.write(step.cell, step.number)
    taken.push(step)
  }

  prove every other: Board {
    if is_after(other, board, taken) { other == filled }
  } by {
    leads_to_one(other, filled, board, taken)
  }

  taken
}

// The board after all of the engine's steps.
pub fn recovered(board: Board, skill: Skill) -> Board {
  if board.is_full() { board } else { with_every_step(board, skill) }
}

fn with_every_step(board: Board, skill: Skill) -> Board {
  claim is_after(result, board, steps(board, skill))
  claim every shift: Kitchen {
    if explains(shift, board) { explains(shift, result) }
  }

  var filled = copy board
  taken = steps(board, skill)
  for at, step in taken {
    invariant is_after(filled, board, taken[..at])

    filled.write(step.cell, step.number)
  }

  filled
}

// The first of the steps from `clues` whose cell is blank on `board`, and the board it's taken
// from.
pub fn first_untaken(clues: Board, skill: Skill, board: Board) -> (Step, Board)? {
  proved require clues.slots == board.slots
  claim (result is none) == every step in steps(clues, skill) { board.at(step.cell) is not none }
  claim if result is some((step, from)) {
    steps(clues, skill).has(step)
      and next_step(from, skill) == step
      and is_sound(step, from)
      and board.at(step.cell) is none
      and clues.is_part_of(from)
  }

  claim every whole: Board {
    if result is some((_, from))
        and clues.is_part_of(board)
        and board.is_part_of(whole)
        and is_after(whole, clues, steps(clues, skill)) {
      from.is_part_of(board)
    }
  }

  var from = copy clues
  taken = steps(clues, skill)
  for at, step in taken {
    invariant is_after(from, clues, taken[..at])

    prove is_sound(step, from)
    if board.at(step.cell) is none { return (step, from) }
    from.write(step.cell, step.number)
  }

  none
}

// The choices that have at most `most` answers, with the narrowest first. Making a puzzle asks for
// these thousands of times, so the others aren't even listed.
fn choices_on(survey: Survey, most: Int) -> List<Choice> {
  claim every choice in result { is_fair(choice, survey.board) }

  var choices = List<Choice>()
  for grid in Grid.all {
    invariant every choice in choices { is_fair(choice, survey.board) }

    blanks = survey.board.cells_of(grid).filter(cell => survey.board.at(cell) is none)
    unused = survey.board.unused(grid)
    for cell in blanks {
      invariant every choice in choices { is_fair(choice, survey.board) }

      span = survey.span(cell)
      if unused.count(number => span.has(number)) > most { continue }
      answers = unused.filter(number => span.has(number)).map(number => Guess { cell, number })
      prove every shift: Kitchen {
        if explains(shift, survey.board) {
          answers.has(Guess { cell, number: left_in(shift, survey.board.slots, cell) })
        }
      }

      choices.push(Choice { question: :which_number, answers })
    }

    for number in unused {
      invariant every choice in choices { is_fair(choice, survey.board) }

      if blanks.count(cell => survey.span(cell).has(number)) > most { continue }
      answers = survey.homes(grid, number).map(cell => Guess { cell, number })
      prove every shift: Kitchen {
        if explains(shift, survey.board) {
          answers.has(Guess { cell: truth.home(shift, survey.board.slots, grid, number), number })
        }
      }

      choices.push(Choice { question: :which_cell, answers })
    }
  }

  choices.sorted_by(choice => choice.answers.size * 2 + Int(choice.question))
}

// Undoing a minute ties a slot of the rack to a minute of the order, so either fills the other.
fn by_rewinding(survey: Survey) -> Step? {
  claim never panics except ["deep recursion"]
  claim if result is some(step) { is_sound(step, survey.board) }

  turn = try rewind.next_turn(survey)
  :lifts(route) = turn.outcome else return none
  (lifted, washed) = (turn.lifted(route), turn.washed())
  if survey.board.at(lifted) is some(number) {
    return Step { cell: washed, number, reason: :rewound(turn, route) }
  }

  Step { cell: lifted, number: try survey.board.at(washed), reason: :rewound(turn, route) }
}

fn by_replaying(board: Board) -> Step? {
  claim never panics
  claim if result is some(step) { is_sound(step, board) }

  findings = replay.run(board).findings
  finding = try findings.first_where(it => board.at(it.cell) is none)
  Step { cell: finding.cell, number: finding.number, reason: :replayed(finding.minute) }
}

fn by_trials(board: Board, choice: Choice, skill: Skill) -> Step? {
  proved require is_fair(choice, board)
  claim never panics except ["deep recursion"]
  claim if result is some(step) { is_sound(step, board) }

  var trials = List<Trial>(), survivor: Guess? = none
  for at, guess in choice.answers {
    invariant every shift: Kitchen {
      every tried in choice.answers[..at] {
        if explains(shift, board) and left_in(shift, board.slots, tried.cell) == tried.number {
          survivor == tried
        }
      }
    }

    if objection_to(board, guess, skill) is some(objection) {
      trials.push(Trial { guess, objection })
    } else if survivor is none {
      survivor = guess
    } else {
      return none
    }
  }

  Guess { cell, number } = try survivor
  Step { cell, number, reason: :only_answer(choice.question, trials) }
}

// The objections that are quickest for a person to check come first.
fn objection_to(board: Board, guess: Guess, skill: Skill) -> Objection? {
  proved require board.is_open(guess.cell, guess.number)
  claim never panics except ["deep recursion"]
  claim every shift: Kitchen {
    if explains(shift, board) and left_in(shift, board.slots, guess.cell) == guess.number {
      result is none
    }
  }

  survey = Survey(board.with_entry(guess.cell, guess.number))

  // If the guess is true of a shift, that shift explains this board too, so nothing can object.
  prove every shift: Kitchen {
    if explains(shift, board) and left_in(shift, board.slots, guess.cell) == guess.number {
      explains(shift, survey.board)
    }
  } by {
    // The two boards differ only in the guess's cell.
    truth.stays_explained(shift, board, survey.board, guess.cell)
  }

  if survey.dead_end(guess.cell.grid) is some(cell) { return :dead_end(cell) }
  if skill.knows_pairs and pairs.breach_near(survey, guess.cell, guess.number) is some(breach) {
    return :breach(breach)
  }

  if replay.run(survey.board).clash is some(clash) { return :replay(clash) }
  turn = try rewind.turns(survey).pop()
  :clashes(routes) = turn.outcome else return none
  :rewind(turn, routes)
}

// A puzzle that someone is working on.
import ./board { Board, Cell, Guess }
import ./hints { Step }
import ./kitchen { Kitchen }
import ./puzzle { Puzzle }
import ./truth { explains, is_impossible }

pub type Game {
  pub readonly puzzle: Puzzle,
  pub readonly board: Board,
  pub readonly notes: List<Guess> = [],
}
  // No move changes the rack's shape, or erases, overwrites or moves a clue.
  claim @board.slots == @puzzle.clues.slots
  claim every cell: Cell {
    if @board.has(cell) and @puzzle.clues.at(cell) is some(clue) { @board.at(cell) == clue }
  }

  // A note is kept once, so one toggle takes it away, and it never disagrees with a clue.
  claim @notes.all_distinct(note => note)
  claim every note in @notes { @puzzle.clues.is_open(note.cell, note.number) }

pub fn Game.new(take puzzle: Puzzle) -> Game {
  claim result.puzzle == puzzle and result.board == puzzle.clues and result.notes.is_empty()

  Game { board: puzzle.clues, puzzle }
}

pub fn Game.is_clue(self, cell: Cell) -> Bool { @puzzle.clues.at(cell) is not none }

// Whether a guess is on the board, and would disturb no clue.
pub fn Game.accepts(self, guess: Guess) -> Bool {
  claim result == @puzzle.clues.is_open(guess.cell, guess.number)

  // The right number is never refused, so a puzzle can always be finished.
  claim if @board.has(guess.cell)
      and not @is_clue(guess.cell)
      and @puzzle.solution.at(guess.cell) == guess.number {
    result
  }

  @board.has(guess.cell)
    and 1 <= guess.number <= @board.pans()
    and not @is_clue(guess.cell)
    and @puzzle.clues.find(guess.cell.grid, guess.number) is none
}

// Writes a number in, which takes it from any other cell of that grid.
pub fn Game.write(edit self, guess: Guess) {
  claim @puzzle == old @puzzle and @notes == old @notes
  claim if (old self).accepts(guess) {
    @board.at(guess.cell) == guess.number
  } else {
    self == old self
  }

  claim every other: Cell {
    if (old self).accepts(guess) and @board.has(other) and other != guess.cell {
      was = (old @board).at(other)
      @board.at(other)
        == (if other.grid == guess.cell.grid and was == guess.number { none } else { was })
    }
  }

  if @accepts(guess) { @board.write(guess.cell, guess.number) }
}

// Clears a cell's number, or its pencil notes if it has no number.
pub fn Game.erase(edit self, cell: Cell) {
  claim @puzzle == old @puzzle
  claim if @board.has(cell) and not @is_clue(cell) {
    @board.at(cell) is none
  } else {
    self == old self
  }

  claim every other: Cell {
    if @board.has(other) and other != cell { @board.at(other) == (old @board).at(other) }
  }

  claim if @board.has(cell) and (old @board).at(cell) is none {
    @notes == (old @notes).filter(note => note.cell != cell)
  } else {
    @notes == old @notes
  }

  if not @board.has(cell) or @is_clue(cell) { return }
  if @board.at(cell) is none { @notes.retain(note => note.cell != cell) }
  @board.write(cell, none)
}

pub fn Game.toggle_note(edit self, note: Guess) {
  claim @puzzle == old @puzzle and @board == old @board
  claim if @accepts(note) and not (old @notes).has(note) { @notes == old @notes + [note] }
  claim if @accepts(note) { @notes.has(note) != (old @notes).has(note) } else { self == old self }
  claim every other: Guess {
    other == note or @notes.has(other) == (old @notes).has(other)
  }

  if not @accepts(note) { return }
  if @notes.find(note) is some(at) { @notes.remove(at) } else { @notes.push(note) }
}

// A note is hidden while its number is written somewhere in the grid, and comes back if that goes.
pub fn Game.notes_in(self, cell: Cell) -> List<Int> {
  @board.unused(cell.grid).filter(number => @notes.has(Guess { cell, number }))
}

// What the player has written.
pub fn Game.entries(self) -> List<Guess> {
  claim every guess: Guess {
    result.has(guess)
      == (@board.has(guess.cell)
        and not @is_clue(guess.cell)
        and @board.at(guess.cell) == guess.number)
  }

  @puzzle.clues.blanks().filter_map(cell => Guess { cell, number: try @board.at(cell) })
}

// A step comes with the board that it's reasoned from, which has only what the player has.
pub type Hint = mistake(Guess) | step(step: Step, from: Board)

pub fn Hint.cell(self) -> Cell {
  match self {
    :mistake(guess) => guess.cell
    :step(step, _) => step.cell
  }
}

// Reasoning from a wrong entry would mislead, so a mistake is pointed out before any step.
pub fn Game.hint(self) -> Hint? {
  claim never panics except ["deep recursion"]
  claim terminates

  // There's a hint until the puzzle is solved, and it's a step just if every entry is right.
  claim (result is none) == (@board == @puzzle.solution)
  claim (result is some(:mistake(_))) == not @board.is_part_of(@puzzle.solution)
  claim if result is some(:mistake(guess)) {
    @entries().has(guess) and @puzzle.solution.at(guess.cell) != guess.number
  }

  // A step is the engine's own, and needs nothing that the player hasn't got.
  claim if result is some(:step(step, from)) {
    from.is_part_of(@board)
      and hints.next_step(from, @puzzle.level.skill) == step
      and (from == @board or hints.steps(@puzzle.clues, @puzzle.level.skill).has(step))
  }

  // Following it fills a blank with the right number, and moves no other.
  claim if result is some(:step(step, _)) {
    @puzzle.solution.at(step.cell) == step.number
      and @board.is_open(step.cell, step.number)
      and @accepts(step.guess())
  }

  solution = @puzzle.solution
  if @entries().first_where(guess => solution.at(guess.cell) != guess.number) is some(guess) {
    return :mistake(guess)
  }

  prove @board.is_part_of(solution)
  prove not is_impossible(solution)
  prove every shift: Kitchen {
    if explains(shift, solution) { explains(shift, @board) }
  }

  skill = @puzzle.level.skill
  if hints.next_step(@board, skill) is some(step) { return :step(step, @board) }

  // Once in a long while, a right entry hides an objection that the engine needed. The puzzle's own
  // steps still lead on. Mending the engine instead would change which clues puzzles have.
  (step, from) = hints.first_untaken(@puzzle.clues, skill, @board) else {
    proof board.same_cells(@board, solution)
    return none
  }

  proof board.has_room(@board, solution, step.cell, step.number)
  :step(step, from)
}

// A puzzle that someone is working on.
import ./board { Board, Cell, Guess }
import ./hints { Step }
import ./puzzle { Puzzle }

pub type Game {
  pub readonly puzzle: Puzzle,
  pub readonly board: Board,
  pub readonly notes: List<Guess> = [],
}
  // No move changes the rack's shape, or erases, overwrites or moves a clue.
  claim @board.slots == @puzzle.clues.slots
  claim every cell: Cell {
    if @board.has(cell) and @puzzle.clues.at(cell) is some(clue) { @board.at(cell) == clue }
  }

pub fn Game.new(take puzzle: Puzzle) -> Game {
  claim result.board == puzzle.clues

  Game { board: puzzle.clues, puzzle }
}

pub fn Game.is_clue(self, cell: Cell) -> Bool { @puzzle.clues.at(cell) is not none }

// Whether a guess is on the board, and would disturb no clue.
pub fn Game.accepts(self, guess: Guess) -> Bool {
  @board.has(guess.cell)
    and 1 <= guess.number <= @board.pans()
    and not @is_clue(guess.cell)
    and @puzzle.clues.find(guess.cell.grid, guess.number) is none
}

// Writes a number in, which takes it from any other cell of that grid.
pub fn Game.enter(edit self, guess: Guess) {
  claim if (old self).accepts(guess) {
    @board.at(guess.cell) == guess.number
  } else {
    self == old self
  }

  if @accepts(guess) { @board.write(guess.cell, guess.number) }
}

// Clears a cell's number, or its pencil notes if it has no number.
pub fn Game.erase(edit self, cell: Cell) {
  if not @board.has(cell) or @is_clue(cell) { return }
  if @board.at(cell) is none { @notes.retain(note => note.cell != cell) }
  @board.write(cell, none)
}

pub fn Game.toggle_note(edit self, note: Guess) {
  if not @accepts(note) { return }
  if @notes.find(note) is some(at) { @notes.remove(at) } else { @notes.push(note) }
}

// A note is hidden while its number is written somewhere in the grid, and comes back if that goes.
pub fn Game.notes_in(self, cell: Cell) -> List<Int> {
  @board.unused(cell.grid).filter(number => @notes.has(Guess { cell, number }))
}

// What the player has written.
pub fn Game.entries(self) -> List<Guess> {
  @puzzle.clues.blanks().filter_map(cell => Guess { cell, number: try @board.at(cell) })
}

pub type Hint = mistake(Guess) | step(Step)

pub fn Hint.cell(self) -> Cell {
  match self {
    :mistake(guess) => guess.cell
    :step(step) => step.cell
  }
}

// Reasoning from a wrong entry would mislead, so a mistake is pointed out before any step.
pub fn Game.hint(self) -> Hint? {
  claim if result is some(:step(step)) { @puzzle.solution.at(step.cell) == step.number }
  claim if result is some(:mistake(guess)) { @puzzle.solution.at(guess.cell) != guess.number }

  solution = @puzzle.solution
  if @entries().first_where(guess => solution.at(guess.cell) != guess.number) is some(guess) {
    return :mistake(guess)
  }

  step = try hints.next_step(@board, @puzzle.level.skill)
  if solution.at(step.cell) != step.number { panic("the hint engine disagrees with the solution") }
  :step(step)
}

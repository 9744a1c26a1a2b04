// The game that's on the screen, and everything that the player can do to it.
import extra/undo { History }
import ./rules/board { Cell, Guess }
import ./rules/game { Game }
import ./rules/puzzle
import ./rules/survey

pub var game = Game(puzzle.generate(:breakfast, 1))
pub var selected = Cell { grid: :rack, index: 0 }
pub var is_noting = false

// This goes up with every change to the game, so that others can tell whether there has been one.
pub var moves = 0
var history = History<Game>.new()

pub live is_solved = @game.board.is_solved()
pub live misplaced = survey.misplaced(@game.board)
pub live can_undo = @history.can_undo() and not @is_solved
pub live can_redo = @history.can_redo() and not @is_solved

pub fn select(cell: Cell) { @selected = cell }

pub fn toggle_noting() { @is_noting = not @is_noting }

// Whether a number can be written in the selected cell, in ink or in pencil as the case may be.
pub fn can_write(number: Int) -> Bool {
  is_free = @game.board.at(@selected) is none and @game.board.find(@selected.grid, number) is none
  @game.accepts(Guess { cell: @selected, number }) and (is_free or not @is_noting)
}

pub fn write(number: Int) {
  if not can_write(number) { return }
  guess = Guess { cell: @selected, number }
  var next = copy @game
  if @is_noting { next.toggle_note(guess) } else { next.enter(guess) }
  move_to(next)
}

pub fn erase() {
  var next = copy @game
  next.erase(@selected)
  move_to(next)
}

// Makes a move, as one step for Undo. A solved game takes no more moves.
fn move_to(take next: Game) {
  if @is_solved or next == @game { return }
  @history.record(replace(edit @game, next))
  changed()
}

pub fn undo() {
  if @can_undo and @history.undo(edit @game) { changed() }
}

pub fn redo() {
  if @can_redo and @history.redo(edit @game) { changed() }
}

fn changed() { @moves += 1 }

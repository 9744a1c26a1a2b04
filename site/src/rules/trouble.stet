// What has plainly broken on a board. It's found from the board alone, without the answer.
import ./board { Board, Grid, shows }
import ./kitchen { Kitchen }
import ./replay
import ./rewind
import ./shelves
import ./survey { Survey }
import ./truth { explains }

pub type Trouble = out_of_order(Grid) | rewinding | replaying | full_but_unsolved

// The first thing that the status card and the scratch racks object to.
pub fn first_on(board: Board) -> Trouble? {
  // Nobody is told that a right supposition has broken. Listing a rack's slots returns, short of
  // running out of memory.
  claim every shift: Kitchen {
    if shelves.slots_of(shift.rack) returns _ {
      if explains(shift, board) { result is none }
    }
  }

  if survey.misplaced(board).first() is some(cell) { return :out_of_order(cell.grid) }
  if rewind.next_turn(Survey(board))?.outcome is some(:blocked | :clashes(_)) { return :rewinding }
  if replay.run(board).clash is not none { return :replaying }
  prove every shift: Kitchen {
    if shelves.slots_of(shift.rack) returns _ {
      if explains(shift, board) and board.is_full() { shows(board, shift) }
    }
  } by {
    truth.shows_when_full(shift, board)
  }

  if board.is_full() and not board.is_solved() { return :full_but_unsolved }
  none
}

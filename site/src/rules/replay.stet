// Runs a shift forward from opening time, as far as the washing order is known, and compares what
// happens with the board.
import ./board { Board, Cell }
import ./kitchen { Kitchen }
import ./shelves

// A number that the replay has put in a cell by the end of `minute`.
pub data Finding { cell: Cell, number: Int, minute: Int }

pub type Clash =
  // This minute fills a slot that the rack doesn't have.
  | overflows(minute: Int)
  // The board has another number in this cell, or has this number in another cell.
  | contradicts(Finding)

pub fn Clash.minute(self) -> Int {
  match self {
    :overflows(minute) => minute
    :contradicts(finding) => finding.minute
  }
}

// The findings stop short at a clash.
pub data Replay { findings: List<Finding> = [], clash: Clash? = none }

pub fn run(board: Board) -> Replay {
  var replay = Replay {}, kitchen = Kitchen()
  for index, pan in board.opening() {
    minute = index + 1

    // allow(slow-guard): An order has a dozen pans at most.
    slot = shelves.end_of(kitchen.wash(pan))
    filled = board.slots.find(slot) else return Replay { ..replay, clash: :overflows(minute) }
    replay.add(board, Finding { cell: Cell { grid: :log, index: filled }, number: minute, minute })
    if replay.clash is not none { return replay }
  }

  // Any pan may still be bumped until the last one is washed.
  if kitchen.order.size < board.pans() { return replay }
  for index, number in kitchen.rack.flatten() {
    replay.add(board, Finding { cell: Cell { grid: :rack, index }, number, minute: board.pans() })
    if replay.clash is not none { break }
  }

  replay
}

fn Replay.add(edit self, board: Board, finding: Finding) {
  is_open = board.at(finding.cell) is none and board.find(finding.cell.grid, finding.number) is none
  if is_open or board.at(finding.cell) == finding.number {
    @findings.push(finding)
  } else {
    @clash = :contradicts(finding)
  }
}

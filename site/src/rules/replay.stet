// Runs a shift forward from opening time, as far as the washing order is known, and compares what
// happens with the board.
import ./board { Board, Cell }
import ./kitchen { Kitchen }
import ./shelves { Slot }
import ./truth { explains, forces, is_impossible, left_in }

part proofs/replay

// A number that the replay has put in a cell by the end of `minute`.
pub data Finding { cell: Cell, number: Int, minute: Int }

pub type Clash =
  // This minute fills a slot that the rack doesn't have.
  | overflows(minute: Int)
  // The board has another number in this cell, or has this number in another cell.
  | contradicts(Finding)

pub fn Clash.minute(self) -> Int {
  match self {
    :overflows(minute) => minute
    :contradicts(finding) => finding.minute
  }
}

// The findings stop short at a clash.
pub data Replay { findings: List<Finding> = [], clash: Clash? = none }

pub spec fn is_sound(replay: Replay, board: Board) -> Bool {
  (if replay.clash is not none { is_impossible(board) }) and every finding in replay.findings {
    forces(board, finding.cell, finding.number)
      and board.has(finding.cell)
      and (board.at(finding.cell) == finding.number or board.is_open(finding.cell, finding.number))
  }
}

pub fn run(board: Board) -> Replay {
  claim never panics
  claim is_sound(result, board)

  var replay = Replay {}, kitchen = Kitchen()
  for index, pan in board.opening() {
    invariant is_sound(replay, board) and kitchen.order.size == index and has_opened(kitchen, board)

    minute = index + 1

    // allow(slow-guard): An order has a dozen pans at most.
    slot = shelves.end_of(kitchen.wash(pan))
    prove every shift: Kitchen {
      if explains(shift, board) {
        board.slots.find(slot) is some(at)
          and left_in(shift, board.slots, Cell { grid: :log, index: at }) == minute
      }
    } by {
      fills_alike(shift, board, kitchen, slot)
    }

    filled = board.slots.find(slot) else return Replay { ..replay, clash: :overflows(minute) }
    replay.add(board, Finding { cell: Cell { grid: :log, index: filled }, number: minute, minute })
    if replay.clash is not none { return replay }
  }

  // Any pan may still be bumped until the last one is washed.
  if kitchen.order.size < board.pans() { return replay }
  proof shelves.counts_joined(kitchen.rack)
  for index, number in kitchen.rack.flatten() {
    prove shelves.copies(kitchen.rack, number) > 0
    prove 1 <= number <= board.pans()
    prove every shift: Kitchen {
      if explains(shift, board) {
        left_in(shift, board.slots, Cell { grid: :rack, index }) == number
      }
    } by {
      ends_alike(shift, board, kitchen, index)
    }

    replay.add(board, Finding { cell: Cell { grid: :rack, index }, number, minute: board.pans() })
    if replay.clash is not none { break }
  }

  replay
}

fn Replay.add(edit self, board: Board, finding: Finding) {
  proved require is_sound(self, board)
    and board.has(finding.cell)
    and forces(board, finding.cell, finding.number)
  proved require 1 <= finding.number <= board.pans()
  claim is_sound(self, board)

  is_open = board.at(finding.cell) is none and board.find(finding.cell.grid, finding.number) is none
  if is_open or board.at(finding.cell) == finding.number {
    @findings.push(finding)
  } else {
    @clash = :contradicts(finding)
  }
}

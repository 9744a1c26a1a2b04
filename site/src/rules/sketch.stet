// The rack at some moment of the shift, for a small diagram.
import ./board { Board }
import ./kitchen
import ./rewind { Turn }
import ./shelves { Route, Slot }

// A pan whose size isn't known goes by the index of the slot in which it ends the shift.
pub type Piece = sized(Int) | unknown(index: Int)

pub type Heading = up | down

pub data Sketch {
  minute: Int,
  shelves: List<List<Piece>>,
  // The slot that was newly filled in that minute.
  ringed: Slot? = none,
  routes: List<Route> = [],
  heading: Heading,
}

pub fn piece(board: Board, index: Int) -> Piece {
  if board.rack[index] is some(size) { :sized(size) } else { :unknown(index) }
}

// The rack just before a minute is undone.
pub fn of_turn(board: Board, turn: Turn, take routes: List<Route>) -> Sketch {
  Sketch {
    minute: turn.minute,
    shelves: turn.shelves
      .filter(row => not row.is_empty())
      .map(row => row.map(index => piece(board, index))),
    ringed: board.find(:log, turn.minute).map(cell => board.slots[cell.index]),
    routes,
    heading: :up,
  }
}

// The rack after the first minutes of the order, with the route of the last of them.
pub fn of_opening(board: Board, minute: Int) -> Sketch {
  pans = board.opening()
  var kitchen_then = kitchen.after(pans[..minute - 1])

  // allow(slow-guard): An order has a dozen pans at most.
  route = kitchen_then.wash(pans[minute - 1])
  Sketch {
    minute,
    shelves: kitchen_then.rack.map(row => row.map(size => Piece.sized(size))),
    ringed: shelves.end_of(route),
    routes: [route],
    heading: :down,
  }
}

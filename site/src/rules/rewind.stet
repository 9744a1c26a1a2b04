// Runs a shift backward from closing time, as far as a partly filled board allows.
//
// A pan's size may not be known yet, so here each pan is named by the index of the rack slot in
// which it ends the shift.
import ./board { Board, Cell, numbers_slots }
import ./kitchen { Kitchen }
import ./shelves { Route, Shelves, Slot, is_on, length, was_bumped }
import ./survey { Survey, comes_before }
import ./truth { explains, is_impossible, left_in }

part proofs/rewind

pub type Outcome =
  // The log doesn't say which slot filled in this minute.
  | unlogged
  // The slot that the log names isn't a corner, or the pans' sizes leave no way back up from it.
  | blocked
  // The pans' sizes leave these ways back up.
  | unclear(List<Route>)
  // Just one route agrees with the washing order.
  | lifts(Route)
  // These are the ways back up, and the washing order agrees with none of them.
  | clashes(List<Route>)

// The attempt to undo one minute. `shelves` has the pans as they stood when it ended.
pub data Turn { minute: Int, shelves: Shelves, outcome: Outcome }

// Where the pan that a route lifts off the top shelf is, on the final rack.
pub fn Turn.lifted(self, route: Route) -> Cell {
  Cell { grid: :rack, index: @shelves[0][route[0]] }
}

pub fn Turn.washed(self) -> Cell { Cell { grid: :order, index: @minute - 1 } }

// A block or a clash happens only on a board that's wrong, and a route is the one that the minute
// really took. A player who's left to choose has at least two ways up to choose from.
pub spec fn is_sound(turn: Turn, board: Board) -> Bool {
  1 <= turn.minute <= board.pans() and match turn.outcome {
    :blocked | :clashes(_) => is_impossible(board)
    :lifts(route) => {
      route.size > 0
        and turn.shelves.size > 0
        and 0 <= route[0] < turn.shelves[0].size
        and can_match(board, turn.shelves[0][route[0]], turn.minute - 1)
        and every shift: Kitchen {
          if explains(shift, board) {
            shift.routes.get(turn.minute - 1) == route
              and left_in(shift, board.slots, Cell {
                grid: :rack,
                index: turn.shelves[0][route[0]],
              }) == left_in(shift, board.slots, Cell { grid: :order, index: turn.minute - 1 })
          }
        }
    }
    :unclear(ways) => ways.size >= 2 and every way in ways { ends_in_corner(way, turn.shelves) }
    :unlogged => true
  }
}

// Whether a slot of the rack and a place in the order could be given the same size.
pub spec fn can_match(board: Board, slot: Int, at: Int) -> Bool {
  0 <= slot < board.pans()
    and 0 <= at < board.pans()
    and match (board.rack[slot], board.order[at]) {
      (some(size), some(washed)) => size == washed
      (some(size), none) => not board.order.has(some(size))
      (none, some(washed)) => not board.rack.has(some(washed))
      (none, none) => true
    }
}

// The turns from the last minute back, up to and including the first that can't be undone.
pub fn turns(survey: Survey) -> List<Turn> {
  claim never panics except ["deep recursion"]
  claim every turn in result { is_sound(turn, survey.board) }

  var done = List<Turn>(), shelves = survey.board.shelves()
  proof starts_as_stack(survey.board, shelves)
  prove every shift: Kitchen {
    if explains(shift, survey.board) { names(shift, survey.board, shelves, survey.board.pans()) }
  } by {
    names_the_last_rack(shift, survey.board, shelves)
  }

  for minute in reverse 1..=survey.board.pans() {
    invariant every turn in done { is_sound(turn, survey.board) }
    invariant is_rack_after(survey.board, shelves, minute) and is_stack(shelves, survey.board)

    outcome = outcome_of(survey, shelves, minute)
    done.push(Turn { minute, shelves, outcome })
    :lifts(route) = outcome else break
    spec before = shelves
    undo(edit shelves, route)
    prove every shift: Kitchen {
      if explains(shift, survey.board) { names(shift, survey.board, shelves, minute - 1) }
    } by {
      undoes(shift, survey.board, before, shelves, minute)
    }
  }

  done
}

// The latest minute that still needs thought: one that can't be undone, or whose pan is written in
// only one of the rack and the order.
pub fn next_turn(survey: Survey) -> Turn? {
  claim never panics except ["deep recursion"]
  claim if result is some(turn) { is_sound(turn, survey.board) }

  board = survey.board
  turns(survey).first_where(turn => {
    :lifts(route) = turn.outcome else return true
    board.at(turn.lifted(route)) != board.at(turn.washed())
  })
}

fn outcome_of(survey: Survey, shelves: Shelves, minute: Int) -> Outcome {
  proved require 1 <= minute <= survey.board.pans() and is_rack_after(survey.board, shelves, minute)
  proved require is_stack(shelves, survey.board)
  claim never panics except ["deep recursion"]
  claim if result is :lifts(route) { ends_in_corner(route, shelves) }
  claim is_sound(Turn { minute, shelves, outcome: result }, survey.board)

  logged = survey.board.find(:log, minute) else return :unlogged
  slot = survey.board.slots[logged.index]

  // Only a log that's unfinished and wrong can name a slot that other pans still lean on.
  is_corner = slot.place == shelves[slot.shelf].size - 1
    and slot.place >= (shelves.get(slot.shelf + 1)?.size else 0)
  prove every shift: Kitchen {
    if explains(shift, survey.board) { is_corner }
  } by {
    logged_corner(shift, survey.board, shelves, minute, logged)
  }

  if not is_corner { return :blocked }

  routes = routes_to(survey, shelves, slot.shelf, slot.place)
  fitting = routes.filter(route => can_be_washed(survey, shelves[0][route[0]], minute))
  prove every shift: Kitchen {
    if explains(shift, survey.board) {
      minute <= shift.order.size and fitting.has(shift.routes[minute - 1])
    }
  } by {
    logged_route(shift, survey.board, shelves, minute, logged)
  }

  prove every shift: Kitchen {
    if explains(shift, survey.board) and fitting is [route] {
      size_of(shift, survey.board, shelves[0][route[0]])
        == left_in(shift, survey.board.slots, Cell { grid: :order, index: minute - 1 })
    }
  }

  match fitting {
    [route] => :lifts(route)
    [] if routes.is_empty() => :blocked
    [] => :clashes(routes)
    else => :unclear(fitting)
  }
}

// Every route that could have ended at a slot. A pan was bumped by the largest smaller pan on the
// shelf above, and the one right above it is always smaller.
fn routes_to(survey: Survey, shelves: Shelves, shelf: Int, place: Int) -> List<Route> {
  proved require is_stack(shelves, survey.board)
    and 0 <= shelf < shelves.size
    and 0 <= place < shelves[shelf].size
  claim never panics except ["deep recursion"]
  claim every route in result { route.size == shelf + 1 and runs_through(route, shelves) }
  claim every shift: Kitchen {
    every at, route in shift.routes {
      if passes(shift, survey.board, shelves, at, shelf, place) {
        0 <= shelf < route.size and result.has(route[..shelf + 1])
      }
    }
  }

  if shelf == 0 { return [[place]] }
  pan = shelves[shelf][place]
  above = shelves[shelf - 1]
  var routes = List<Route>()
  for from in place..above.size {
    invariant has_ways(routes, survey.board, shelves, shelf, place, from)

    if from > place and not can_be_smaller(survey, above[from], pan) { break }
    if from + 1 < above.size and not can_be_smaller(survey, pan, above[from + 1]) { continue }
    ways = routes_to(survey, shelves, shelf - 1, from)
    spec earlier = routes
    for done, way in ways {
      invariant routes == earlier + ways[..done].map(it => it + [place])

      routes.push(way + [place])
    }

    prove every shift: Kitchen {
      every at, route in shift.routes {
        if passes(shift, survey.board, shelves, at, shelf, place)
            and 0 < shelf < route.size
            and route[shelf - 1] == from {
          routes.has(route[..shelf + 1])
        }
      }
    } by {
      passes_above(shift, survey.board, shelves, at, shelf, place, from)
      prove ways.has(route[..shelf])
      prove route[..shelf + 1] == route[..shelf] + [place]
    }
  }

  routes
}

fn can_be_smaller(survey: Survey, pan: Int, other: Int) -> Bool {
  claim every shift: Kitchen {
    if explains(shift, survey.board)
        and size_of(shift, survey.board, pan) < size_of(shift, survey.board, other) {
      result
    }
  }

  slots = survey.board.slots
  least = survey.span(Cell { grid: :rack, index: pan }).least
  most = survey.span(Cell { grid: :rack, index: other }).most
  least < most and not comes_before(slots[other], slots[pan])
}

// Whether a pan agrees with the order's entry for a minute.
fn can_be_washed(survey: Survey, pan: Int, minute: Int) -> Bool {
  claim if result { can_match(survey.board, pan, minute - 1) }
  claim every shift: Kitchen {
    if explains(shift, survey.board)
        and size_of(shift, survey.board, pan)
          == left_in(shift, survey.board.slots, Cell { grid: :order, index: minute - 1 }) {
      result
    }
  }

  if survey.board.order[minute - 1] is some(size) {
    return survey.allows(Cell { grid: :rack, index: pan }, size)
  }

  size = survey.board.rack[pan] else return true
  survey.board.find(:order, size) is none
}

// Moves each pan on a route up a shelf, and takes the top one away.
fn undo(edit shelves: Shelves, route: Route) {
  proved require runs_through(route, shelves)
  claim is_undone(old shelves, shelves, route)
  claim never panics

  last = route.size - 1
  for shelf in 0..last {
    shelves[shelf][route[shelf]] = shelves[shelf + 1][route[shelf + 1]]
  }

  shelves[last].pop()
}

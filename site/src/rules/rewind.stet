// Runs a shift backward from closing time, as far as a partly filled board allows.
//
// A pan's size may not be known yet, so here each pan is named by the index of the rack slot in
// which it ends the shift.
import ./board { Cell }
import ./shelves { Route, Shelves }
import ./survey { Survey, comes_before }

pub type Outcome =
  // The log doesn't say which slot filled in this minute.
  | unlogged
  // The pans' sizes leave more than one way back up.
  | unclear
  // Just one route agrees with the washing order.
  | lifts(Route)
  // These are the ways back up, and the washing order agrees with none of them.
  | clashes(List<Route>)

// The attempt to undo one minute. `shelves` has the pans as they stood when it ended.
pub data Turn { minute: Int, shelves: Shelves, outcome: Outcome }

// Where the pan that a route lifts off the top shelf is, on the final rack.
pub fn Turn.lifted(self, route: Route) -> Cell {
  Cell { grid: :rack, index: @shelves[0][route[0]] }
}

pub fn Turn.washed(self) -> Cell { Cell { grid: :order, index: @minute - 1 } }

// The turns from the last minute back, up to and including the first that can't be undone.
pub fn turns(survey: Survey) -> List<Turn> {
  var done = List<Turn>(), shelves = survey.board.shelves()
  for minute in reverse 1..=survey.board.pans() {
    outcome = outcome_of(survey, shelves, minute)
    done.push(Turn { minute, shelves, outcome })
    :lifts(route) = outcome else break
    undo(edit shelves, route)
  }

  done
}

// The latest minute that still needs thought: one that can't be undone, or whose pan is written in
// only one of the rack and the order.
pub fn next_turn(survey: Survey) -> Turn? {
  board = survey.board
  turns(survey).first_where(turn => {
    :lifts(route) = turn.outcome else return true
    board.at(turn.lifted(route)) != board.at(turn.washed())
  })
}

fn outcome_of(survey: Survey, shelves: Shelves, minute: Int) -> Outcome {
  logged = survey.board.find(:log, minute) else return :unlogged
  slot = survey.board.slots[logged.index]

  // Only a log that's unfinished and wrong can name a slot that other pans still lean on.
  is_corner = slot.place == shelves[slot.shelf].size - 1
    and slot.place >= (shelves.get(slot.shelf + 1)?.size else 0)
  if not is_corner { return :unclear }

  routes = routes_to(survey, shelves, slot.shelf, slot.place)
  washed = survey.board.order[minute - 1]
  match routes.filter(route => can_be_washed(survey, shelves[0][route[0]], washed)) {
    [route] => :lifts(route)
    [] if not routes.is_empty() => :clashes(routes)
    else => :unclear
  }
}

// Every route that could have ended at a slot. A pan was bumped by the largest smaller pan on the
// shelf above, and the one right above it is always smaller.
fn routes_to(survey: Survey, shelves: Shelves, shelf: Int, place: Int) -> List<Route> {
  if shelf == 0 { return [[place]] }
  pan = shelves[shelf][place]
  above = shelves[shelf - 1]
  var routes = List<Route>()
  for from in place..above.size {
    if from > place and not can_be_smaller(survey, above[from], pan) { break }
    if from + 1 < above.size and not can_be_smaller(survey, pan, above[from + 1]) { continue }
    for route in routes_to(survey, shelves, shelf - 1, from) { routes.push(route + [place]) }
  }

  routes
}

fn can_be_smaller(survey: Survey, pan: Int, other: Int) -> Bool {
  slots = survey.board.slots
  least = survey.span(Cell { grid: :rack, index: pan }).least
  most = survey.span(Cell { grid: :rack, index: other }).most
  least < most and not comes_before(slots[other], slots[pan])
}

// Whether a pan agrees with the order's entry for a minute.
fn can_be_washed(survey: Survey, pan: Int, entry: Int?) -> Bool {
  if entry is some(size) { return survey.allows(Cell { grid: :rack, index: pan }, size) }
  size = survey.board.rack[pan] else return true
  survey.board.find(:order, size) is none
}

// Moves each pan on a route up a shelf, and takes the top one away.
fn undo(edit shelves: Shelves, route: Route) {
  last = route.size - 1
  for shelf in 0..last {
    shelves[shelf][route[shelf]] = shelves[shelf + 1][route[shelf + 1]]
  }

  shelves[last].pop()
}

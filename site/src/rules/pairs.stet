// Two shortcuts about consecutive numbers, which mirror each other.
//
// - Minute 5 fills a lower shelf than minute 4 exactly when its pan is the smaller of the two.
// - Pan 5 ends on a lower shelf than pan 4 exactly when it's washed the earlier of the two.
import ./board { Cell, Grid }
import ./kitchen { Kitchen }
import ./shelves { Slot }
import ./survey { Span, Survey }
import ./truth { explains, fills, home, is_impossible, left_in }

part proofs/pairs

pub table Kind | grid: Grid {
  minutes      | :log
  sizes        | :rack
}

// The minutes or the sizes `first` and `first + 1`.
pub data Pair { kind: Kind, first: Int }

// The order says that the second of a pair must be on a lower shelf than the first, or that it
// mustn't, and the grid has no room for that.
pub data Breach { pair: Pair, must_be_lower: Bool }

// Looks at the pairs that a number belongs to, once it's written in a cell.
pub fn breach_near(survey: Survey, cell: Cell, number: Int) -> Breach? {
  proved require survey.board.has(cell) and 1 <= number <= survey.board.pans()
  claim never panics
  claim if result is not none { is_impossible(survey.board) }

  pairs = match cell.grid {
    :rack => around(:sizes, number)
    :log => around(:minutes, number)
    :order => around(:minutes, cell.index + 1) + around(:sizes, number)
  }

  for pair in pairs {
    if 1 <= pair.first < survey.board.pans() and breach(survey, pair) is some(found) {
      return found
    }
  }

  none
}

fn around(kind: Kind, number: Int) -> List<Pair> {
  [Pair { kind, first: number - 1 }, Pair { kind, first: number }]
}

fn breach(survey: Survey, pair: Pair) -> Breach? {
  proved require 1 <= pair.first < survey.board.pans()
  claim every shift: Kitchen {
    if explains(shift, survey.board) { result is none }
  } by {
    shortcut_holds(shift, survey.board.slots, pair)
  }

  must_be_lower = try is_falling(survey, pair)
  first = try shelves_for(survey, pair.kind.grid, pair.first)
  second = try shelves_for(survey, pair.kind.grid, pair.first + 1)
  has_room = if must_be_lower { second.most > first.least } else { second.least <= first.most }
  if has_room { none } else { Breach { pair, must_be_lower } }
}

// Whether the order pairs the second with a smaller number than the first, if that can be told.
fn is_falling(survey: Survey, pair: Pair) -> Bool? {
  proved require 1 <= pair.first < survey.board.pans()

  first = try partner(survey, pair.kind, pair.first)
  second = try partner(survey, pair.kind, pair.first + 1)
  if second.most <= first.least { return true }
  if first.most <= second.least { return false }
  none
}

// The pan that's washed in a minute, or the minute in which a pan is washed.
fn partner(survey: Survey, kind: Kind, number: Int) -> Span? {
  proved require 1 <= number <= survey.board.pans()
  claim every shift: Kitchen {
    if explains(shift, survey.board) and result is some(span) {
      span.has(true_partner(shift, survey.board.slots, kind, number))
    }
  }

  match kind {
    :minutes => survey.span(Cell { grid: :order, index: number - 1 })
    :sizes => span_of(survey.homes(:order, number).map(cell => cell.index + 1))
  }
}

fn shelves_for(survey: Survey, grid: Grid, number: Int) -> Span? {
  proved require 1 <= number <= survey.board.pans()
  claim every shift: Kitchen {
    if explains(shift, survey.board) and result is some(span) {
      span.has(true_shelf(shift, survey.board.slots, grid, number))
    }
  }

  span_of(survey.homes(grid, number).map(cell => survey.board.slots[cell.index].shelf))
}

fn span_of(numbers: [Int]) -> Span? { Span { least: try numbers.min(), most: try numbers.max() } }

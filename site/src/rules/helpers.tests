import random
import ./board { Board, Cell, Grid }

// Every washing order of the pans from 1 to `pans`.
pub fn all_orders(pans: Int) -> List<List<Int>> {
  if pans == 0 { return [[]] }
  all_orders(pans - 1).flat_map(order => {
    List.filled_by(pans, at => order[..at].list() + [pans] + order[at..].list())
  })
}

// The board that `order` leaves, with only some cells showing. Each mask has a character for each
// cell of its grid, which is `.` for a blank, and may have spaces between shelves.
pub fn masked(order: [Int], rack: Str, log: Str, washed: Str) -> Board {
  var shown = board.finished(order)
  for (grid, mask) in [(Grid.rack, rack), (Grid.log, log), (Grid.order, washed)] {
    for index, mark in mask.replace(" ", "").bytes {
      cell = Cell { grid, index }
      if mark == '.' { shown.write(cell, none) }
      expect shown.at(cell) == mark.to_digit(16).map(digit => Int(digit))
    }
  }

  shown
}

pub type Pans = Int where 1 <= it <= 12

// A random shift's finished board, and the same with a random share of its cells blank.
pub fn random_boards(pans: Pans, seed: Int) -> (Board, Board) {
  var rng = random.new(seed)
  var order = List.filled_by(pans, at => at + 1)
  rng.shuffle(edit order)
  whole = board.finished(order)
  blank_share = 0.2 + 0.7 * rng.float()
  var shown = copy whole
  for cell in whole.cells() {
    if rng.chance(blank_share) { shown.write(cell, none) }
  }

  (whole, shown)
}

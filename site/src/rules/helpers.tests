import ./board { Board, Cell, Grid }

// Every washing order of the pans from 1 to `pans`.
pub fn all_orders(pans: Int) -> List<List<Int>> {
  if pans == 0 { return [[]] }
  all_orders(pans - 1).flat_map(order => {
    List.filled_by(pans, at => order[..at].list() + [pans] + order[at..].list())
  })
}

// The board that `order` leaves, with only some cells showing. Each mask has a character for each
// cell of its grid, which is `.` for a blank, and may have spaces between shelves.
pub fn masked(order: [Int], rack: Str, log: Str, washed: Str) -> Board {
  var shown = board.finished(order)
  for (grid, mask) in [(Grid.rack, rack), (Grid.log, log), (Grid.order, washed)] {
    for index, mark in mask.replace(" ", "").bytes {
      cell = Cell { grid, index }
      if mark == '.' { shown.write(cell, none) }
      expect shown.at(cell) == mark.to_digit(16).map(digit => Int(digit))
    }
  }

  shown
}

// What the page calls things.
import ./rules/board { Cell, Grid }
import ./rules/sketch { Piece }

// A slot has the same letter in the rack and in the log.
pub fn letter(index: Int) -> Text { "{Char(u8(65 + index))}" }

pub fn cell_name(cell: Cell) -> Text {
  match cell.grid {
    :rack => "rack slot {letter(cell.index)}"
    :log => "log slot {letter(cell.index)}"
    :order => "minute {cell.index + 1} of the order"
  }
}

pub fn number_name(grid: Grid, number: Int) -> Text {
  if grid == :log { "minute {number}" } else { "pan {number}" }
}

pub fn capitalized(text: Str) -> Text { text[..1].upper_ascii() + text[1..] }

// A pan is known by its size, or else by the letter of the slot in which it ends the shift.
pub fn piece_name(piece: Piece) -> Text {
  match piece {
    :sized(size) => "{size}"
    :unknown(index) => letter(index)
  }
}

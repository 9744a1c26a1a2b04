// What the page calls things.
import ./rules/board { Cell, Grid, Guess }
import ./rules/film { Event }
import ./rules/sketch { Piece }
import ./rules/trouble { Trouble }

// A slot has the same letter in the rack and in the log.
pub fn letter(index: Int) -> Text { "{Char(u8(65 + index))}" }

pub fn cell_name(cell: Cell) -> Text {
  match cell.grid {
    :rack => "rack slot {letter(cell.index)}"
    :log => "log slot {letter(cell.index)}"
    :order => "minute {cell.index + 1} of the order"
  }
}

pub fn number_name(grid: Grid, number: Int) -> Text {
  if grid == :log { "minute {number}" } else { "pan {number}" }
}

// What it would mean for a guess to be true.
pub fn statement(guess: Guess) -> Text {
  match guess.cell.grid {
    :rack => "pan {guess.number} ends up in slot {letter(guess.cell.index)}"
    :log => "minute {guess.number} filled slot {letter(guess.cell.index)}"
    :order => "minute {guess.cell.index + 1} washed pan {guess.number}"
  }
}

pub fn written_for_you(last: Guess) -> Text {
  "The page wrote {number_name(last.cell.grid, last.number)} in {cell_name(last.cell)}."
}

// Lists alternatives, as in "2, 3 or 5".
pub fn either(choices: [Text]) -> Text {
  last = choices.size - 1
  if last == 0 { choices[0] } else { "{choices[..last].join(", ")} or {choices[last]}" }
}

pub fn capitalized(text: Str) -> Text { text[..1].upper_ascii() + text[1..] }

// A pan is known by its size, or else by the letter of the slot in which it ends the shift.
pub fn piece_name(piece: Piece) -> Text {
  match piece {
    :sized(size) => "{size}"
    :unknown(index) => letter(index)
  }
}

pub fn what_broke(trouble: Trouble?) -> Text {
  match trouble {
    some(:out_of_order(grid)) => "The {grid.name} is out of order."
    some(:rewinding) => "Rewinding objects."
    some(:replaying) => "Replaying objects."
    some(:full_but_unsolved) => "The board is full but unsolved."
    none => "Nothing has broken yet."
  }
}

// The caption for an event as it happens.
pub fn forward(event: Event, minute: Int) -> Text {
  match event {
    :opening => "The rack is empty, and the sink is full."
    :washing(pan) => "Minute {minute}: pan {pan} is washed."
    :bumps(pan, bumped, slot) =>
      "Pan {pan} bumps pan {bumped}, the first larger one on shelf {slot.shelf + 1}."
    :settles(pan, slot) => "Pan {pan} finds nothing larger on shelf {slot.shelf + 1}, and fills a new slot at minute {minute}."
  }
}

// The caption for an event as it's taken back.
pub fn backward(event: Event, minute: Int) -> Text {
  match event {
    :opening => forward(event, minute)
    :washing(pan) => "So minute {minute} washed pan {pan}, and back in the sink it goes."
    :bumps(pan, bumped, slot) => "Pan {bumped} climbs to shelf {slot.shelf + 1}, and frees pan {pan}, the largest smaller one there."
    :settles(pan, _) => "The log shows which slot minute {minute} filled. Lift pan {pan} out of it."
  }
}

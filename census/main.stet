// Makes every shift's puzzle, and prints a digest of each level's clues and solutions.
import codec
import parallel
import sha256
import /site/src/rules/board { Board, Grid }
import /site/src/rules/puzzle { Level }

fn written(board: Board) -> Text {
  Grid.all
    .map(grid => board.entries(grid).map(entry => entry.map(it => it.hex(1)) else ".").join(""))
    .join(" ")
}

fn fits_the_page(board: Board) -> Bool {
  board.slots.all(slot => slot.shelf < 4 and slot.place < 5)
}

fn line_for(level: Level, number: Int) -> Text {
  made = puzzle.generate(level, number)
  if not fits_the_page(made.clues) { panic("{level.name}-{number} doesn't fit the page") }
  "{level.name}-{number} {written(made.clues)} = {written(made.solution)}\n"
}

fn main() {
  for level in Level.all {
    lines = parallel.filled_by(9999, at => line_for(level, at + 1))
    Console.print("{level.name} {codec.hex(sha256.sha256(lines.join("")))}")
  }
}

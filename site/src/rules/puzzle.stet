// Makes puzzles, by washing a random order and then taking away every clue that the hint engine can
// do without.
import random { Rng }
import ./board { Board, Cell, Grid }
import ./hints { Skill }
import ./kitchen { Kitchen }
import ./truth { explains, is_impossible }

pub table Level | title: Str  | pans: Int | skill: Skill {
  breakfast     | "Breakfast" | 5         | Skill { trials: 0, knows_pairs: false }
  lunch         | "Lunch"     | 7         | Skill { trials: 1, knows_pairs: false }
  dinner        | "Dinner"    | 9         | Skill { trials: 2, knows_pairs: true }
  banquet       | "Banquet"   | 12        | Skill { trials: 2, knows_pairs: true }
}

// The most that the page has room to draw.
const most_shelves = 4
const most_places = 5

pub type Puzzle {
  pub readonly level: Level,
  pub readonly clues: Board,
  pub readonly solution: Board,
}
  // Replaying the solution's order reproduces both of its grids.
  claim @solution.is_solved() and @solution.is_full() and not is_impossible(@solution)

  // No clue misleads the player.
  claim @clues.slots == @solution.slots
  claim every cell: Cell {
    if @clues.has(cell) and @clues.at(cell) is some(clue) { @solution.at(cell) == clue }
  }

  // Every clue that was removed comes back by the hint engine's steps.
  claim hints.recovered(@clues, @level.skill) == @solution
  claim @clues.is_full() or hints.is_after(@solution, @clues, hints.steps(@clues, @level.skill))

  // No shift fits the clues but not the solution.
  claim every shift: Kitchen {
    if explains(shift, @clues) { explains(shift, @solution) }
  }

// A puzzle has exactly one answer. Any solved board that has its clues is its solution.
pub proof fn Puzzle.has_one_answer(self, answer: Board) {
  require answer.is_solved() and @clues.is_part_of(answer)
  claim answer == @solution

  shift = kitchen.after(answer.opening())
  truth.explains_what_shows(shift, answer)
  prove explains(shift, @clues)
  board.same_cells(answer, @solution)
}

// A level and a number always give the same puzzle.
pub fn generate(level: Level, number: Int) -> Puzzle {
  claim result.level == level

  var rng = random.stream(number, Int(level))
  loop {
    var puzzle = with_every_clue(level, draw_order(edit rng, level.pans))
    for cell in removal_order(edit rng, puzzle.solution) { puzzle.try_removing(cell) }
    if puzzle.is_worth_playing() { return puzzle }
  }
}

fn with_every_clue(level: Level, order: [Int]) -> Puzzle {
  claim result.level == level

  solution = board.finished(order)
  proof truth.explains_what_shows(kitchen.after(order), solution)
  Puzzle { level, clues: solution, solution }
}

// Draws orders until one leaves a rack that fits the page, and is more than a row and a column.
fn draw_order(edit rng: Rng, pans: Int) -> List<Int> {
  var order = List.filled_by(pans, at => at + 1)
  loop {
    rng.shuffle(edit order)
    rack = kitchen.after(order).rack
    if 2 <= rack.size <= most_shelves and 2 <= rack[1].size and rack[0].size <= most_places {
      return order
    }
  }
}

// The grids take turns, so that they thin out evenly.
fn removal_order(edit rng: Rng, solution: Board) -> List<Cell> {
  var shuffled = Grid.all.map(grid => solution.cells_of(grid))
  for edit cells in shuffled { rng.shuffle(edit cells) }
  List.filled_by(solution.pans(), turn => shuffled.map(cells => cells[turn])).flatten()
}

fn Puzzle.try_removing(edit self, cell: Cell) {
  claim @level == old @level

  fewer = @clues.with_entry(cell, none)
  if hints.recovered(fewer, @level.skill) == @solution { @clues = fewer }
}

// A good puzzle has a fragment of each grid, has to be rewound, and is as hard as its level says.
fn Puzzle.is_worth_playing(self) -> Bool {
  steps = hints.steps(@clues, @level.skill)
  Grid.all.all(grid => is_fragment(@clues.entries(grid)))
    and steps.count(step => step.reason is :rewound(_, _)) >= @level.pans / 2
    and steps.any(step => step.trials().size == @level.skill.trials)
}

fn is_fragment(entries: [Int?]) -> Bool {
  1 <= entries.count(entry => entry is not none) <= entries.size / 2
}

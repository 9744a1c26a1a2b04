// A game with its open suppositions, which are numbered from 1, outermost first.
import ./board { Board, Cell, Grid, Guess }
import ./game { Game, Hint }

pub const most_open = 3

pub type Attempt {
  pub readonly game: Game,
  // The game as it was when each open supposition began.
  pub readonly starts: List<Game> = [],
}
  claim @starts.size <= 3

  // Dropping never changes the puzzle or wins it, and a puzzle that's won has nothing left to drop.
  claim every start in @starts { start.puzzle == @game.puzzle and not start.board.is_solved() }
  claim if @game.board.is_solved() { @starts.is_empty() }

pub fn Attempt.new(take game: Game) -> Attempt {
  claim result.game == game and result.starts.is_empty()

  Attempt { game }
}

pub fn Attempt.open_count(self) -> Int { @starts.size }

// Goes on to the game that a move has left. Winning keeps every supposition, and ends the moves.
pub fn Attempt.play(edit self, take next: Game) {
  require next.puzzle == @game.puzzle
  claim @game == (if (old @game).board.is_solved() { old @game } else { next })
  claim if not @game.board.is_solved() { @starts == old @starts }

  if @game.board.is_solved() { return }
  if next.board.is_solved() { @starts.clear() }
  @game = next
}

pub fn Attempt.erase(edit self, cell: Cell) {
  claim @game.puzzle == old @game.puzzle
  claim if not @game.board.is_solved() { @starts == old @starts }

  var next = copy @game
  next.erase(cell)
  @play(next)
}

pub fn Attempt.toggle_note(edit self, note: Guess) {
  claim @game.puzzle == old @game.puzzle and @game.board == old @game.board
  claim @starts == old @starts

  var next = copy @game
  next.toggle_note(note)
  @play(next)
}

// What's in a cell once the player's own number has been written.
spec fn left_by(guess: Guess, board: Board, cell: Cell) -> Int? {
  if cell == guess.cell { return guess.number }
  if cell.grid == guess.cell.grid and board.at(cell) == guess.number {
    none
  } else {
    board.at(cell)
  }
}

// Whether a guess leaves its grid with just this blank, and as each open supposition began.
spec fn Attempt.leaves_only(self, guess: Guess, blank: Cell) -> Bool {
  blank.grid == guess.cell.grid and @game.board.has(blank) and every cell: Cell {
    if cell.grid == blank.grid and @game.board.has(cell) {
      entry = left_by(guess, @game.board, cell)
      (entry is none) == (cell == blank)
        and every start in @starts { start.board.at(cell) == entry }
    }
  }
}

spec fn is_right_after(guess: Guess, game: Game) -> Bool {
  every cell: Cell {
    if game.board.has(cell) and left_by(guess, game.board, cell) is some(number) {
      game.puzzle.solution.at(cell) == number
    }
  }
}

// The player's move in ink. It writes their number, and if that leaves its grid with one blank and
// no mark, it writes the grid's last number too, and returns that.
pub fn Attempt.enter(edit self, guess: Guess) -> Guess? {
  spec before = old @game
  spec is_move = before.accepts(guess)
    and before.board.at(guess.cell) != guess.number
    and not before.board.is_solved()
  claim if not is_move { self == old self and result is none }
  claim @game.puzzle == before.puzzle and @game.notes == before.notes
  claim if not @game.board.is_solved() { @starts == old @starts }

  // There's a last number just if the move leaves one blank and no mark, and it goes in that blank.
  claim every cell: Cell {
    if is_move {
      (result?.cell == cell) == (old self).leaves_only(guess, cell)
    }
  }

  // Every other cell is as the move left it.
  claim every cell: Cell {
    if is_move and before.board.has(cell) {
      @game.board.at(cell)
        == (if result?.cell == cell { result?.number } else { left_by(guess, before.board, cell) })
    }
  }

  // Someone whose entries are all right is never given a wrong one.
  claim if result is some(last) and is_right_after(guess, before) {
    before.puzzle.solution.at(last.cell) == last.number
  }

  if not @game.accepts(guess) or @game.board.at(guess.cell) == guess.number { return none }
  if @game.board.is_solved() { return none }
  @write(guess)
  prove every cell: Cell {
    (old self).leaves_only(guess, cell)
      == (cell.grid == guess.cell.grid
        and @game.board.is_only_blank(cell)
        and @is_unmarked(cell.grid))
  } by {
    if cell.grid == guess.cell.grid and @game.board.has(cell) and @game.board.at(cell) is none {
      prove not @game.board.is_full()
      prove @starts == old @starts
      prove if (old self).leaves_only(guess, cell) { @is_unmarked(cell.grid) }
      prove if @game.board.is_only_blank(cell) and @is_unmarked(cell.grid) {
        (old self).leaves_only(guess, cell)
      }
    }
  }

  last = try @last_number(guess.cell.grid)
  prove @game.board.is_open(last.cell, last.number)
  prove @game.accepts(last) and not @game.board.is_solved()
  prove if is_right_after(guess, before) { @game.puzzle.solution.at(last.cell) == last.number } by {
    prove @game.board.is_part_of(@game.puzzle.solution)
    if @game.puzzle.solution.at(last.cell) is some(number) {
      board.has_room(@game.board, @game.puzzle.solution, last.cell, number)
    }
  }

  @write(last)
  last
}

// Writes just the one number.
fn Attempt.write(edit self, guess: Guess) {
  proved require @game.accepts(guess) and not @game.board.is_solved()
  claim @game.puzzle == old @game.puzzle and @game.notes == old @game.notes
  claim if not @game.board.is_solved() { @starts == old @starts }
  claim every cell: Cell {
    if @game.board.has(cell) {
      @game.board.at(cell) == left_by(guess, old @game.board, cell)
    }
  }

  var next = copy @game
  next.write(guess)
  @play(next)
}

// A grid with a mark is still a trial, and is the player's to finish.
fn Attempt.last_number(self, grid: Grid) -> Guess? {
  claim every cell: Cell {
    (result?.cell == cell)
      == (cell.grid == grid and @game.board.is_only_blank(cell) and @is_unmarked(grid))
  }

  claim if result is some(last) {
    every number: Int {
      @game.board.is_open(last.cell, number) == (number == last.number)
    }
  }

  if @game.board.cells_of(grid).any(cell => @mark(cell) is not none) { return none }
  prove @is_unmarked(grid)
  @game.board.last_number(grid)
}

spec fn Attempt.is_unmarked(self, grid: Grid) -> Bool {
  every cell: Cell {
    if cell.grid == grid and @game.board.has(cell) {
      every start in @starts { start.board.at(cell) == @game.board.at(cell) }
    }
  }
}

pub fn Attempt.can_suppose(self) -> Bool {
  @open_count() < most_open and not @game.board.is_solved()
}

pub fn Attempt.suppose(edit self) {
  claim @game == old @game
  claim if (old @starts).size < 3 and not @game.board.is_solved() {
    @starts == old @starts + [@game]
  } else {
    @starts == old @starts
  }

  if @can_suppose() { @starts.push(@game) }
}

pub fn Attempt.keep(edit self) {
  claim @game == old @game
  claim @starts == (old @starts)[..max((old @starts).size - 1, 0)]

  _ = @starts.pop()
}

// Drops the supposition with this number, if it's open, and any inside it.
pub fn Attempt.drop_from(edit self, number: Int) {
  claim if 1 <= number <= (old @starts).size {
    @game == (old @starts)[number - 1] and @starts == (old @starts)[..number - 1]
  } else {
    self == old self
  }

  if not (1 <= number <= @open_count()) { return }
  @game = @starts[number - 1]
  @starts.truncate(number - 1)
}

pub fn Attempt.drop(edit self) {
  claim if (old @starts).last() is some(start) {
    @game == start and @starts + [start] == old @starts
  } else {
    self == old self
  }

  @drop_from(@open_count())
}

// The innermost open supposition that began with something else in this cell.
pub fn Attempt.mark(self, cell: Cell) -> Int? {
  require @game.board.has(cell)
  claim (result is none) == every start in @starts { start.board.at(cell) == @game.board.at(cell) }
  claim if result is some(number) {
    1 <= number <= @starts.size
      and @starts[number - 1].board.at(cell) != @game.board.at(cell)
      and every start in @starts[number..] { start.board.at(cell) == @game.board.at(cell) }
  }

  at = try @starts.find_last_where(start => start.board.at(cell) != @game.board.at(cell))
  at + 1
}

spec fn Attempt.is_wrong(self, guess: Guess) -> Bool {
  @game.board.has(guess.cell)
    and @game.board.at(guess.cell) == guess.number
    and @game.puzzle.solution.at(guess.cell) != guess.number
}

// An unmarked mistake comes first, and then the one with the lowest mark.
pub fn Attempt.hint(self) -> Hint? {
  claim never panics except ["deep recursion"]
  claim terminates
  claim (result is some(:mistake(_))) == not @game.board.is_part_of(@game.puzzle.solution)
  claim if result is some(:mistake(guess)) {
    @is_wrong(guess) and every other: Guess {
      if @is_wrong(other) { (@mark(guess.cell) else 0) <= (@mark(other.cell) else 0) }
    }
  } else {
    result == @game.hint()
  }

  solution = @game.puzzle.solution
  mistakes = @game.entries().filter(guess => solution.at(guess.cell) != guess.number)
  first = mistakes.min_by(guess => @mark(guess.cell) else 0) else return @game.hint()
  :mistake(first)
}

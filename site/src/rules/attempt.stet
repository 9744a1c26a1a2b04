// A game with its open suppositions, which are numbered from 1, outermost first.
import ./board { Cell, Guess }
import ./game { Game, Hint }

pub const most_open = 3

pub type Attempt {
  pub readonly game: Game,
  // The game as it was when each open supposition began.
  pub readonly starts: List<Game> = [],
}
  claim @starts.size <= 3

  // Dropping never changes the puzzle or wins it, and a puzzle that's won has nothing left to drop.
  claim every start in @starts { start.puzzle == @game.puzzle and not start.board.is_solved() }
  claim if @game.board.is_solved() { @starts.is_empty() }

pub fn Attempt.new(take game: Game) -> Attempt {
  claim result.game == game and result.starts.is_empty()

  Attempt { game }
}

pub fn Attempt.open_count(self) -> Int { @starts.size }

// Goes on to the game that a move has left. Winning keeps every supposition, and ends the moves.
pub fn Attempt.play(edit self, take next: Game) {
  require next.puzzle == @game.puzzle
  claim @game == (if (old @game).board.is_solved() { old @game } else { next })
  claim if not @game.board.is_solved() { @starts == old @starts }

  if @game.board.is_solved() { return }
  if next.board.is_solved() { @starts.clear() }
  @game = next
}

// Writes a number in. If that leaves its grid with one blank and no mark, the grid's last number is
// written too, and returned.
pub fn Attempt.enter(edit self, guess: Guess) -> Guess? {
  var next = copy @game
  next.enter(guess)
  if next == @game { return none }
  @play(next)

  grid = guess.cell.grid
  if @game.board.cells_of(grid).any(cell => @mark(cell) is not none) { return none }
  last = try @game.board.last_number(grid)
  next.enter(last)
  @play(next)
  last
}

pub fn Attempt.can_suppose(self) -> Bool {
  @open_count() < most_open and not @game.board.is_solved()
}

pub fn Attempt.suppose(edit self) {
  claim @game == old @game
  claim if (old @starts).size < 3 and not @game.board.is_solved() {
    @starts == old @starts + [@game]
  } else {
    @starts == old @starts
  }

  if @can_suppose() { @starts.push(@game) }
}

pub fn Attempt.keep(edit self) {
  claim @game == old @game
  claim @starts == (old @starts)[..max((old @starts).size - 1, 0)]

  _ = @starts.pop()
}

// Drops the supposition with this number, if it's open, and any inside it.
pub fn Attempt.drop_from(edit self, number: Int) {
  claim if 1 <= number <= (old @starts).size {
    @game == (old @starts)[number - 1] and @starts == (old @starts)[..number - 1]
  } else {
    self == old self
  }

  if not (1 <= number <= @open_count()) { return }
  @game = @starts[number - 1]
  @starts.truncate(number - 1)
}

pub fn Attempt.drop(edit self) {
  claim if (old @starts).last() is some(start) {
    @game == start and @starts + [start] == old @starts
  } else {
    self == old self
  }

  @drop_from(@open_count())
}

// The innermost open supposition that began with something else in this cell.
pub fn Attempt.mark(self, cell: Cell) -> Int? {
  require @game.board.has(cell)
  claim (result is none) == every start in @starts { start.board.at(cell) == @game.board.at(cell) }
  claim if result is some(number) {
    1 <= number <= @starts.size
      and @starts[number - 1].board.at(cell) != @game.board.at(cell)
      and every start in @starts[number..] { start.board.at(cell) == @game.board.at(cell) }
  }

  at = try @starts.find_last_where(start => start.board.at(cell) != @game.board.at(cell))
  at + 1
}

spec fn Attempt.is_wrong(self, guess: Guess) -> Bool {
  @game.board.has(guess.cell)
    and @game.board.at(guess.cell) == guess.number
    and @game.puzzle.solution.at(guess.cell) != guess.number
}

// An unmarked mistake comes first, and then the one with the lowest mark.
pub fn Attempt.hint(self) -> Hint? {
  claim never panics except ["deep recursion"]
  claim terminates
  claim (result is some(:mistake(_))) == not @game.board.is_part_of(@game.puzzle.solution)
  claim if result is some(:mistake(guess)) {
    @is_wrong(guess) and every other: Guess {
      if @is_wrong(other) { (@mark(guess.cell) else 0) <= (@mark(other.cell) else 0) }
    }
  } else {
    result == @game.hint()
  }

  solution = @game.puzzle.solution
  mistakes = @game.entries().filter(guess => solution.at(guess.cell) != guess.number)
  first = mistakes.min_by(guess => @mark(guess.cell) else 0) else return @game.hint()
  :mistake(first)
}

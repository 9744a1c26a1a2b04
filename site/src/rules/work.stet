// The player's work on one shift, in the form in which it's saved.
import json { Json }
import ./attempt { Attempt }
import ./board { Board, Cell, Guess }
import ./game { Game }
import ./puzzle { Puzzle }

// What the player has written in one game.
pub data Sheet { entries: List<Guess> = [], notes: List<Guess> = [], is_solved: Bool = false }
pub Sheet is Json

// Whether a sheet's entries are just what a board has besides its clues.
spec fn Sheet.has_entries_of(self, written: Board, clues: Board) -> Bool {
  clues.is_part_of(written) and every guess: Guess {
    @entries.has(guess)
      == (clues.has(guess.cell)
        and clues.at(guess.cell) is none
        and written.at(guess.cell) == guess.number)
  }
}

spec fn Sheet.has_fair_notes(self, clues: Board) -> Bool {
  @notes.all_distinct(note => note)
    and every note in @notes { clues.is_open(note.cell, note.number) }
}

pub fn sheet_of(game: Game) -> Sheet {
  claim result.notes == game.notes and result.has_entries_of(game.board, game.puzzle.clues)

  Sheet { entries: game.entries(), notes: game.notes, is_solved: game.board.is_solved() }
}

// Saved text may have been tampered with, so it's played back as moves, which a game can refuse.
pub fn Sheet.played_on(self, take puzzle: Puzzle) -> Game {
  claim result.puzzle == puzzle
  claim if @has_fair_notes(puzzle.clues) { result.notes == @notes }
  claim every written: Board {
    if @has_entries_of(written, puzzle.clues) { result.board == written }
  }

  spec given = puzzle
  var game = Game(puzzle)
  for note in @notes { game.toggle_note(note) }

  for at, entry in @entries {
    invariant every written: Board {
      if @has_entries_of(written, given.clues) {
        game.board.is_part_of(written)
          and every done in @entries[..at] { game.board.at(done.cell) == done.number }
      }
    }

    prove every written: Board {
      if @has_entries_of(written, given.clues) { game.accepts(entry) }
    } by {
      prove @entries.has(entry)
      board.has_room(given.clues, written, entry.cell, entry.number)
    }

    game.write(entry)
  }

  prove every written: Board {
    if @has_entries_of(written, given.clues) { game.board == written }
  } by {
    prove every cell: Cell {
      if written.has(cell) and written.at(cell) is some(number) {
        game.is_clue(cell) or @entries.has(Guess { cell, number })
      }
    }

    board.same_cells(game.board, written)
  }

  game
}

// A game that's saved comes back exactly.
pub proof fn reads_back(game: Game) {
  claim if sheet_of(game) returns sheet and sheet.played_on(game.puzzle) returns restored {
    restored == game
  }
}

// A shift's own sheet, and one from when each of its open suppositions began.
pub data Work { sheet: Sheet = Sheet {}, starts: List<Sheet> = [] }
pub Work is Json

spec fn Sheet.is_of(self, game: Game) -> Bool {
  @notes == game.notes and @has_entries_of(game.board, game.puzzle.clues)
}

spec fn Work.is_of(self, attempt: Attempt) -> Bool {
  @sheet.is_of(attempt.game)
    and @starts.size == attempt.starts.size
    and every at, start in @starts { start.is_of(attempt.starts[at]) }
}

pub fn work_of(attempt: Attempt) -> Work {
  claim result.is_of(attempt)

  Work { sheet: sheet_of(attempt.game), starts: attempt.starts.map(start => sheet_of(start)) }
}

// Suppositions are played back as moves too.
pub fn Work.played_on(self, puzzle: Puzzle) -> Attempt {
  claim result.game.puzzle == puzzle
  claim every saved: Attempt {
    if @is_of(saved) and saved.game.puzzle == puzzle { result == saved }
  }

  sheets = @starts + [@sheet]
  var attempt = Attempt(sheets[0].played_on(puzzle))
  for at in 0..@starts.size {
    invariant every saved: Attempt {
      if @is_of(saved) and saved.game.puzzle == puzzle {
        attempt.starts == saved.starts[..at]
          and attempt.game == (saved.starts.get(at) else saved.game)
      }
    }

    attempt.suppose()
    attempt.play(sheets[at + 1].played_on(puzzle))
  }

  attempt
}

// An attempt that's saved comes back exactly, with all that Drop would give back.
pub proof fn work_reads_back(attempt: Attempt) {
  claim if work_of(attempt) returns work and work.played_on(attempt.game.puzzle) returns restored {
    restored == attempt
  }
}

test "any sheet gives a game that keeps its clues, and is saved as it is" (sheet: Sheet) {
  breakfast = puzzle.generate(:breakfast, 1)
  game = sheet.played_on(breakfast)
  expect game.board.rack[3] == 4 and game.board.order[4] == 3
  expect sheet_of(game).played_on(breakfast) == game
}

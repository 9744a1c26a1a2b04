// What's kept between visits. A puzzle isn't saved, since its level and number make it again.
import json { Json }
import ./attempt { Attempt, most_open }
import ./board { Board, Cell, Guess }
import ./game { Game }
import ./puzzle { Level, Puzzle }

pub type ShiftNumber = Int where 1 <= it <= 9999, "Shifts are numbered from 1 to 9999."

pub data Shift { level: Level, number: ShiftNumber }
pub Shift is Json

// The name that a shift has in a link and in storage, such as "lunch-12".
pub fn Shift.name(self) -> Text { "{@level.name}-{@number}" }

pub fn Shift.from_name(name: Str) -> Shift? {
  (level, some(number)) = name.cut('-') else return none
  Shift { level: try Level.from_name(level), number: try ShiftNumber.of(try number.to_int()) }
}

// The player's work on one shift.
pub data Sheet { entries: List<Guess> = [], notes: List<Guess> = [], is_solved: Bool = false }
pub Sheet is Json

// Whether a sheet's entries are just what a board has besides its clues.
spec fn Sheet.has_entries_of(self, written: Board, clues: Board) -> Bool {
  clues.is_part_of(written) and every guess: Guess {
    @entries.has(guess)
      == (clues.has(guess.cell)
        and clues.at(guess.cell) is none
        and written.at(guess.cell) == guess.number)
  }
}

spec fn Sheet.has_fair_notes(self, clues: Board) -> Bool {
  @notes.all_distinct(note => note)
    and every note in @notes { clues.is_open(note.cell, note.number) }
}

pub fn sheet_of(game: Game) -> Sheet {
  claim result.notes == game.notes and result.has_entries_of(game.board, game.puzzle.clues)

  Sheet { entries: game.entries(), notes: game.notes, is_solved: game.board.is_solved() }
}

// Saved text may have been tampered with, so it's played back as moves, which a game can refuse.
pub fn Sheet.played_on(self, take puzzle: Puzzle) -> Game {
  claim result.puzzle == puzzle
  claim if @has_fair_notes(puzzle.clues) { result.notes == @notes }
  claim every written: Board {
    if @has_entries_of(written, puzzle.clues) { result.board == written }
  }

  spec given = puzzle
  var game = Game(puzzle)
  for note in @notes { game.toggle_note(note) }

  for at, entry in @entries {
    invariant every written: Board {
      if @has_entries_of(written, given.clues) {
        game.board.is_part_of(written)
          and every done in @entries[..at] { game.board.at(done.cell) == done.number }
      }
    }

    prove every written: Board {
      if @has_entries_of(written, given.clues) { game.accepts(entry) }
    } by {
      prove @entries.has(entry)
      board.has_room(given.clues, written, entry.cell, entry.number)
    }

    game.enter(entry)
  }

  prove every written: Board {
    if @has_entries_of(written, given.clues) { game.board == written }
  } by {
    prove every cell: Cell {
      if written.has(cell) and written.at(cell) is some(number) {
        game.is_clue(cell) or @entries.has(Guess { cell, number })
      }
    }

    board.same_cells(game.board, written)
  }

  game
}

// A game that's saved comes back exactly.
pub proof fn reads_back(game: Game) {
  claim if sheet_of(game) returns sheet and sheet.played_on(game.puzzle) returns restored {
    restored == game
  }
}

// A shift's own sheet, and one from when each of its open suppositions began.
pub data Work { sheet: Sheet = Sheet {}, starts: List<Sheet> = [] }
pub Work is Json

spec fn Sheet.is_of(self, game: Game) -> Bool {
  @notes == game.notes and @has_entries_of(game.board, game.puzzle.clues)
}

spec fn Work.is_of(self, attempt: Attempt) -> Bool {
  @sheet.is_of(attempt.game)
    and @starts.size == attempt.starts.size
    and every at, start in @starts { start.is_of(attempt.starts[at]) }
}

pub fn work_of(attempt: Attempt) -> Work {
  claim result.is_of(attempt)

  Work { sheet: sheet_of(attempt.game), starts: attempt.starts.map(start => sheet_of(start)) }
}

// Suppositions are played back as moves too.
pub fn Work.played_on(self, puzzle: Puzzle) -> Attempt {
  claim result.game.puzzle == puzzle
  claim every saved: Attempt {
    if @is_of(saved) and saved.game.puzzle == puzzle { result == saved }
  }

  sheets = @starts + [@sheet]
  var attempt = Attempt(sheets[0].played_on(puzzle))
  for at in 0..@starts.size {
    invariant every saved: Attempt {
      if @is_of(saved) and saved.game.puzzle == puzzle {
        attempt.starts == saved.starts[..at]
          and attempt.game == (saved.starts.get(at) else saved.game)
      }
    }

    attempt.suppose()
    attempt.play(sheets[at + 1].played_on(puzzle))
  }

  attempt
}

// An attempt that's saved comes back exactly, with all that Drop would give back.
pub proof fn work_reads_back(attempt: Attempt) {
  claim if work_of(attempt) returns work and work.played_on(attempt.game.puzzle) returns restored {
    restored == attempt
  }
}

// A shift's work, and what earlier versions of the page had for that shift when it was saved.
pub data Save { work: Work, earlier: Work? = none }
pub Save is Json

// All that's saved for one shift, with the latest last. There's a save for each `earlier` that the
// shift has been played on, since after a crash the page may see a stale one for a moment.
pub data Record { saves: List<Save> = [] }
pub Record is Json

// Work that an earlier version has changed since the shift was saved takes that save's place.
pub fn Record.work(self, earlier: Work?) -> Work {
  claim if earlier is some(work) and @saves.all(save => save.earlier != earlier) { result == work }

  work = earlier else return @saves.last()?.work else Work {}
  @saves.last_where(save => save.earlier == earlier)?.work else work
}

pub fn Record.save(edit self, work: Work, earlier: Work?) {
  claim @work(earlier) == work

  // A move on a stale copy of an earlier version's work costs nothing once the true one is back.
  claim every other: Work { earlier == other or @work(other) == (old self).work(other) }

  @saves.retain(save => save.earlier != earlier)
  @saves.push(Save { work, earlier })
}

// What earlier versions of the page save, with every shift in one value.
pub data Progress {
  level: Level = :breakfast,
  // The shift that was last open at each level, by the level's name.
  numbers: Map<Text, ShiftNumber> = Map(),
  // A supposition's sheet is under a name such as "lunch-12/1".
  sheets: Map<Text, Sheet> = Map(),
  // The sheets that the first version had saved, when they were last taken in.
  taken_in: Map<Text, Sheet> = Map(),
}

pub Progress is Json

pub fn Progress.latest(self, level: Level) -> Shift {
  Shift { level, number: @numbers.get(level.name) else 1 }
}

pub fn Progress.work(self, name: Str) -> Work? {
  sheet = try @sheets.get(name)
  var starts = List<Sheet>()
  for number in 1..=most_open { starts.push(@sheets.get("{name}/{number}") else break) }

  Work { sheet, starts }
}

// Takes each sheet that the first version of the page has changed, and leaves the others alone.
pub fn Progress.take_in(edit self, earlier: Map<Text, Sheet>) {
  claim @taken_in == earlier and @level == old @level and @numbers == old @numbers
  claim every name: Text {
    is_new = earlier.has(name) and earlier.get(name) != (old @taken_in).get(name)
    @sheets.get(name) == (if is_new { earlier.get(name) } else { (old @sheets).get(name) })
  }

  for name, sheet in earlier {
    if @taken_in.get(name) != sheet { @sheets[name] = sheet }
  }

  @taken_in = earlier
}

test "a shift's name reads back" (shift: Shift) { expect Shift.from_name(shift.name()) == shift }

test "other names are refused" {
  for name in [
    "", "lunch", "lunch-", "lunch-0", "lunch--1", "lunch-10000", "brunch-1", "lunch-1-2",
    "lunch-1/2",
  ] {
    expect Shift.from_name(name) is none
  }
}

test "any sheet gives a game that keeps its clues, and is saved as it is" (sheet: Sheet) {
  breakfast = puzzle.generate(:breakfast, 1)
  game = sheet.played_on(breakfast)
  expect game.board.rack[3] == 4 and game.board.order[4] == 3
  expect sheet_of(game).played_on(breakfast) == game
}

test "any work gives an attempt that's saved as it is" (
  record: Record,
  work: Work,
  earlier: Work?,
) {
  breakfast = puzzle.generate(:breakfast, 1)
  played = work.played_on(breakfast)
  var saved = copy record
  saved.save(work_of(played), earlier)
  expect json.decode<Record>(json.encode(saved)).work(earlier).played_on(breakfast) == played
}

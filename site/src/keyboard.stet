// Playing with the keys.
import widgets/shortcuts { Command, Listener }
import ./attention
import ./rules/board { Cell }
import ./rules/cursor { Direction }
import ./rules/digits
import ./session { Checkpoint }

pub type Action = move(Direction) | erase | notes | hint | suppose | keep | drop | undo | redo

pub const commands: List<Command<Action>> = [
  Command { id: :move(:left), label: "Move left", keys: "left" },
  Command { id: :move(:right), label: "Move right", keys: "right" },
  Command { id: :move(:up), label: "Move up", keys: "up" },
  Command { id: :move(:down), label: "Move down", keys: "down" },
  Command { id: :erase, label: "Erase", keys: "backspace" },
  Command { id: :notes, label: "Switch between notes and ink", keys: "n" },
  Command { id: :hint, label: "Hint, and again for more", keys: "h" },
  Command { id: :suppose, label: "Suppose", keys: "s" },
  Command { id: :keep, label: "Keep the innermost supposition", keys: "k" },
  Command { id: :drop, label: "Drop the innermost supposition", keys: "d" },
  Command { id: :undo, label: "Undo", keys: "mod+z" },
  Command { id: :redo, label: "Redo", keys: "mod+shift+z" },
]

var listener = Listener()

pub fn press(event: KeyEvent) {
  if event.in_text_field { return }

  // This comes first, since the 1 that won a shift may yet get a second digit.
  if join_second_digit(event) { return }
  if session.is_solved { press_on_replay(event) } else { press_on_board(event) }
}

// A solved shift takes only Redo. The other keys are the browser's, so the arrows scroll.
fn press_on_replay(event: KeyEvent) {
  only_redo = commands.filter(command => command.id == :redo)
  if @listener.press(event, only_redo) is some(action) { run(action) }
}

fn press_on_board(event: KeyEvent) {
  if @listener.press(event, commands) is some(action) {
    // A key that's held down mustn't run through every hint or supposition, or flicker between
    // notes and ink.
    if not (event.repeat and action is :hint | :notes | :suppose | :keep | :drop) { run(action) }
  } else if number_of(event) is some(number) {
    type_number(number, event.time_stamp)
  } else if is_plain(event) and event.key == "Delete" {
    session.erase()
  }
}

fn is_plain(event: KeyEvent) -> Bool { not (event.ctrl or event.meta or event.alt or event.repeat) }

// The three keys after 9 go on counting.
fn number_of(event: KeyEvent) -> Int? {
  if not is_plain(event) { return none }
  match event.key {
    "0" => 10
    "-" => 11
    "=" => 12
    else => event.key.parse_digits(10)
  }
}

fn run(action: Action) {
  match action {
    :move(direction) => {
      session.select(cursor.moved(session.game.board, session.selected, direction))
      attention.focus(session.selected)
    }
    :erase => session.erase()
    :notes => session.toggle_noting()
    :hint => session.take_hint()
    :suppose => session.suppose()
    :keep => session.keep()
    :drop => session.drop()
    :undo => session.undo()
    :redo => session.redo()
  }
}

// A 1 in ink that may turn out to be the start of 10, 11 or 12. The count is from just after it.
data LeadingOne { cell: Cell, time: F64, change_count: Int, before: Checkpoint }

var leading_one: LeadingOne? = none

// A 1 is written at once, and taken back if a second digit follows. Waiting to see would make every
// plain 1 feel slow.
fn type_number(number: Int, time: F64) {
  if number != 1 or session.is_noting { return session.pick(number) }
  before = session.checkpoint()
  session.pick(1)
  @leading_one = LeadingOne {
    cell: session.selected,
    time,
    change_count: session.change_count,
    before,
  }
}

// Returns whether this key made one number with the 1 before it.
fn join_second_digit(event: KeyEvent) -> Bool {
  number = number_of(event) else return false
  one = @leading_one.take() else return false
  joined = joined_to(one, number, event.time_stamp) else return false
  session.go_back_to(one.before)
  session.pick(joined)
  true
}

fn joined_to(one: LeadingOne, number: Int, time: F64) -> Int? {
  if (one.cell, one.change_count) != (session.selected, session.change_count) { return none }
  digits.after_one(number, time - one.time, session.is_noting, session.game.board.pans())
}

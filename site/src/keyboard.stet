// Playing with the keys.
import widgets/shortcuts { Command, Listener }
import ./attention
import ./rules/board { Cell }
import ./rules/cursor { Direction }
import ./rules/digits
import ./session { Checkpoint }

pub type Action = move(Direction) | erase | notes | hint | suppose | keep | drop | undo | redo

pub const commands: List<Command<Action>> = [
  Command { id: :move(:left), label: "Move left", keys: "left" },
  Command { id: :move(:right), label: "Move right", keys: "right" },
  Command { id: :move(:up), label: "Move up", keys: "up" },
  Command { id: :move(:down), label: "Move down", keys: "down" },
  Command { id: :erase, label: "Erase", keys: "backspace" },
  Command { id: :notes, label: "Switch between notes and ink", keys: "n" },
  Command { id: :hint, label: "Hint, and again for more", keys: "h" },
  Command { id: :suppose, label: "Suppose", keys: "s" },
  Command { id: :keep, label: "Keep the innermost supposition", keys: "k" },
  Command { id: :drop, label: "Drop the innermost supposition", keys: "d" },
  Command { id: :undo, label: "Undo", keys: "mod+z" },
  Command { id: :redo, label: "Redo", keys: "mod+shift+z" },
]

var listener = Listener()

pub fn press(event: KeyEvent) {
  if event.in_text_field { return }

  // A shift that's won takes only Redo, but the 1 that won it may yet get a second digit.
  offered = commands.filter(command => command.id == :redo or not session.is_solved)
  if @listener.press(event, offered) is some(action) {
    // A key that's held down mustn't run through every hint or supposition, or flicker between
    // notes and ink.
    if not (event.repeat and action is :hint | :notes | :suppose | :keep | :drop) { run(action) }
    return
  }

  if event.ctrl or event.meta or event.alt or event.repeat { return }
  if event.key == "Delete" { session.erase() }
  if number_of(event.key) is some(number) { type_number(number, event.time_stamp) }
}

// The three keys after 9 go on counting.
fn number_of(key: Str) -> Int? {
  match key {
    "0" => 10
    "-" => 11
    "=" => 12
    else => key.parse_digits(10)
  }
}

fn run(action: Action) {
  match action {
    :move(direction) => {
      session.select(cursor.moved(session.game.board, session.selected, direction))
      attention.focus(session.selected)
    }
    :erase => session.erase()
    :notes => session.toggle_noting()
    :hint => session.take_hint()
    :suppose => session.suppose()
    :keep => session.keep()
    :drop => session.drop()
    :undo => session.undo()
    :redo => session.redo()
  }
}

// A 1 in ink that may turn out to be the start of 10, 11 or 12. The count is from just after it.
data LeadingOne { cell: Cell, time: F64, change_count: Int, before: Checkpoint }

var leading_one: LeadingOne? = none

// A 1 is written at once, and taken back if a second digit follows. Waiting to see would make every
// plain 1 feel slow.
fn type_number(number: Int, time: F64) {
  if @leading_one.take() is some(one) and joined_to(one, number, time) is some(joined) {
    session.go_back_to(one.before)
    return session.pick(joined)
  }

  if session.is_solved { return }
  if number != 1 or session.is_noting { return session.pick(number) }
  before = session.checkpoint()
  session.pick(1)
  @leading_one = LeadingOne {
    cell: session.selected,
    time,
    change_count: session.change_count,
    before,
  }
}

fn joined_to(one: LeadingOne, number: Int, time: F64) -> Int? {
  if (one.cell, one.change_count) != (session.selected, session.change_count) { return none }
  digits.after_one(number, time - one.time, session.is_noting, session.game.board.pans())
}

// Playing with the keys.
import widgets/shortcuts { Command, Listener }
import ./rules/board { Cell }
import ./rules/cursor { Direction }
import ./session { Checkpoint }
import ./views/play

pub type Action = move(Direction) | erase | notes | hint | undo | redo

pub const commands: List<Command<Action>> = [
  Command { id: :move(:left), label: "Move left", keys: "left" },
  Command { id: :move(:right), label: "Move right", keys: "right" },
  Command { id: :move(:up), label: "Move up", keys: "up" },
  Command { id: :move(:down), label: "Move down", keys: "down" },
  Command { id: :erase, label: "Erase", keys: "backspace" },
  Command { id: :notes, label: "Switch between notes and ink", keys: "n" },
  Command { id: :hint, label: "Hint, and again for more", keys: "h" },
  Command { id: :undo, label: "Undo", keys: "mod+z" },
  Command { id: :redo, label: "Redo", keys: "mod+shift+z" },
]

var listener = Listener()

pub fn press(event: KeyEvent) {
  if event.in_text_field or session.is_solved { return }
  if @listener.press(event, commands) is some(action) {
    // A key that's held down mustn't run through every hint, or flicker between notes and ink.
    if not (event.repeat and action is :hint | :notes) { run(action) }
    return
  }

  if event.ctrl or event.meta or event.alt or event.repeat { return }
  if event.key == "Delete" { session.erase() }
  if event.key.parse_digits(10) is some(digit) { type_digit(digit, event.time_stamp) }
}

fn run(action: Action) {
  match action {
    :move(direction) => {
      session.select(cursor.moved(session.game.board, session.selected, direction))
      Window.focus(play.id_of(session.selected))
    }
    :erase => session.erase()
    :notes => session.toggle_noting()
    :hint => session.take_hint()
    :undo => session.undo()
    :redo => session.redo()
  }
}

// A 1 that may turn out to be the start of 10, 11 or 12. `moves` is the count just after it.
data LeadingOne { cell: Cell, is_note: Bool, time: F64, moves: Int, before: Checkpoint }

const second_digit_ms = 900.0

var leading_one: LeadingOne? = none

// A 1 is written at once, and taken back if a second digit follows. Waiting to see would make every
// plain 1 feel slow.
fn type_digit(digit: Int, time: F64) {
  if @leading_one.take() is some(one) and goes_on(one, digit, time) {
    session.go_back_to(one.before)
    return session.write(10 + digit)
  }

  if digit != 1 { return session.write(digit) }
  before = session.checkpoint()
  session.write(1)
  @leading_one = LeadingOne {
    cell: session.selected,
    is_note: session.is_noting,
    time,
    moves: session.moves,
    before,
  }
}

fn goes_on(one: LeadingOne, digit: Int, time: F64) -> Bool {
  10 + digit <= session.game.board.pans()
    and time - one.time < second_digit_ms
    and (one.cell, one.is_note, one.moves) == (session.selected, session.is_noting, session.moves)
}

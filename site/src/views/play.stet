// The three grids while the puzzle is being solved.
import ../attention
import ../rules/board { Cell }
import ../session
import ../words
import ./art
import ./grids
import ./mark { Mark }

pub view Grids() {
  live shape = session.game.board.shelves()

  <grids.Wall shape={@shape} mood={:waiting}>
    <grids.Rack shape={@shape}>
      view cell(cell) { <CellButton cell={cell}/> }
    </grids.Rack>
    <grids.Log shape={@shape}>
      view cell(cell) { <CellButton cell={cell}/> }
    </grids.Log>
  </grids.Wall>
  <grids.Order pans={session.game.board.pans()}>
    view cell(cell) { <CellButton cell={cell}/> }
  </grids.Order>
}

view CellButton(cell: Cell) {
  live board = session.game.board
  live notes = session.game.notes_in(cell)
  live mark = session.attempt.mark(cell)

  <button
    id={attention.cell_id(cell)}
    class="plain cell in-{cell.grid.name}"
    class.clue={session.game.is_clue(cell)}
    class.supposed={@mark is not none}
    class.selected={cell == session.selected}
    class.linked={@board.are_linked(cell, session.selected)}
    class.hinted={session.hint?.cell() == cell}
    class.misplaced={session.misplaced.has(cell)}
    aria-label={describe(cell)}
    tabindex={if cell == session.selected { 0 } else { -1 }}
    on.click={session.select(cell)}
  >
    if cell.grid != :order { <span class="letter">{words.letter(cell.index)}</span> }
    if @board.at(cell) is some(number) {
      <art.Token key={number} grid={cell.grid} number={number} pans={@board.pans()}/>
    } else if not @notes.is_empty() {
      <Notes notes={@notes}/>
    }
    if @mark is some(number) { <Mark number={number}/> }
  </button>
}

// The narrowest cell has three lines, which take any seven notes, as in 6 7 8 / 9 10 / 11 12.
const narrow_room = 7

// If a narrow cell hasn't room, its styles hide the spare notes and show their count, which is as
// wide as two.
view Notes(notes: [Int]) {
  live kept = if notes.size > narrow_room { narrow_room - 2 } else { notes.size }

  <span class="notes" class.many={notes.size > 4}>
    for at, number in notes key number { <span class.spare={at >= @kept}>"{number}"</span> }
    if @kept < notes.size { <b class="more">"+{notes.size - @kept}"</b> }
  </span>
}

// All that a cell shows, for someone who can't see it.
fn describe(cell: Cell) -> Text {
  game = session.game
  notes = game.notes_in(cell).map(number => "{number}")
  var text = "{words.capitalized(words.cell_name(cell))}: "
  if game.board.at(cell) is some(number) {
    text += words.number_name(cell.grid, number)
  } else {
    text += if notes.is_empty() { "blank" } else { "maybe {notes.join(" or ")}" }
  }

  if game.is_clue(cell) { text += ", a clue" }
  if session.attempt.mark(cell) is some(number) { text += ", changed in supposition {number}" }
  if session.misplaced.has(cell) { text += ", out of order" }
  text
}

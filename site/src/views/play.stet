// The three grids while the puzzle is being solved.
import ../rules/board { Cell }
import ../session
import ../words
import ./art
import ./grids

pub view Grids() {
  live board = session.game.board

  <grids.Wall board={@board}>
    <grids.Rack board={@board}>
      view cell(cell) { <CellButton cell={cell}/> }
    </grids.Rack>
    <grids.Log board={@board}>
      view cell(cell) { <CellButton cell={cell}/> }
    </grids.Log>
  </grids.Wall>
  <grids.Order board={@board}>
    view cell(cell) { <CellButton cell={cell}/> }
  </grids.Order>
}

view CellButton(cell: Cell) {
  live entry = session.game.board.at(cell)
  live is_clue = session.game.is_clue(cell)
  live content = @entry.map(number => words.number_name(cell.grid, number)) else "blank"

  <button
    id="cell-{cell.grid.name}-{cell.index}"
    class="plain cell in-{cell.grid.name}"
    class.clue={@is_clue}
    aria-label="{words.capitalized(words.cell_name(cell))}: {@content}{if @is_clue { ", a clue" } else { "" }}"
  >
    if cell.grid != :order { <span class="letter">{words.letter(cell.index)}</span> }
    if @entry is some(number) {
      <art.Token key={number} grid={cell.grid} number={number} pans={session.game.board.pans()}/>
    }
  </button>
}

// The furniture that holds the three grids. Whoever draws one of these says what's in each cell.
import ../rules/board { Board, Cell, Grid }

pub view Rack(board: Board, cell: view(Cell)) {
  <section class="fixture" aria-label="The rack">
    <h2>"The rack " <small>"Where each pan ended up"</small></h2>
    <div class="rack"><Rows board={board} grid={:rack} cell={cell}/></div>
  </section>
}

pub view Log(board: Board, cell: view(Cell)) {
  <section class="fixture" aria-label="The log">
    <h2>"The log " <small>"The minute each slot first filled"</small></h2>
    <div class="log"><Rows board={board} grid={:log} cell={cell}/></div>
  </section>
}

view Rows(board: Board, grid: Grid, cell: view(Cell)) {
  for shelf, indexes in board.shelves() key shelf {
    <div class="shelf">
      for index in indexes { <div class="slot">cell(Cell { grid, index })</div> }
    </div>
  }
}

pub view Order(board: Board, cell: view(Cell)) {
  <section class="counter" aria-label="The washing order">
    <h2>"The washing order " <small>"One pan a minute"</small></h2>
    <ol style.--pans={board.pans()} class.long={board.pans() > 7}>
      for index in 0..board.pans() {
        <li>
          <div class="turn">cell(Cell { grid: :order, index })</div>
          <span aria-hidden="true">"min {index + 1}"</span>
        </li>
      }
    </ol>
  </section>
}

// The tiled wall, which sizes the slots that hang on it to fit the board's shape.
pub view Wall(board: Board, children: view()) {
  live shelves = board.shelves()

  <div class="wall" style.--shelves={@shelves.size} style.--places={@shelves[0].size}>
    children()
  </div>
}

// The furniture that holds the three grids. Whoever draws one of these says what's in each cell.
// A `shape` has the indexes of the slots, a shelf at a time.
import ../rules/board { Cell, Grid }
import ../rules/shelves { Shelves }
import ./dishwasher { Dishwasher, Mood }

// The tiled wall, which sizes the slots that hang on it to fit. The dishwasher steps aside when
// there's too little room, except during a show.
pub view Wall(shape: Shelves, mood: Mood, is_show: Bool = false, children: view()) {
  <div
    class="wall"
    class.show={is_show}
    class.crowded={shape[0].size > 4}
    style.--shelves={shape.size}
    style.--places={shape[0].size}
  >
    <div class="sink"><Dishwasher mood={mood}/></div>
    children()
  </div>
}

// The children are laid over the rack's first slot, from where they can be moved about.
pub view Rack(shape: Shelves, cell: view(Cell) = view(_) {}, children: view() = view() {}) {
  <section class="fixture" aria-label="The rack">
    <h2>"The rack " <small>"Where each pan ends up"</small></h2>
    <div class="rack">
      <Rows shape={shape} grid={:rack} cell={cell}/>
      <div class="slot overlay">children()</div>
    </div>
  </section>
}

pub view Log(shape: Shelves, cell: view(Cell)) {
  <section class="fixture" aria-label="The log">
    <h2>"The log " <small>"When each slot first fills"</small></h2>
    <div class="log"><Rows shape={shape} grid={:log} cell={cell}/></div>
  </section>
}

view Rows(shape: Shelves, grid: Grid, cell: view(Cell)) {
  for shelf, indexes in shape key shelf {
    <div class="shelf">
      for index in indexes { <div class="slot">cell(Cell { grid, index })</div> }
    </div>
  }
}

pub view Order(pans: Int, cell: view(Cell)) {
  <section class="counter" aria-label="The washing order">
    <h2>"The washing order " <small>"One pan a minute"</small></h2>
    <ol style.--pans={pans} class.long={pans > 7}>
      for index in 0..pans {
        <li>
          <div class="turn">cell(Cell { grid: :order, index })</div>
          <span aria-hidden="true">"min {index + 1}"</span>
        </li>
      }
    </ol>
  </section>
}

// Where the page scrolls, and where it sends the focus, as the game changes. The session says what
// has happened, so a button and its key have the same effect. A hint's button and the replay's take
// the focus by themselves, with `autofocus`.
import ./rules/board { Cell }

pub const kitchen_id: HtmlName = "kitchen"

pub fn cell_id(cell: Cell) -> HtmlName { "cell-{cell.grid.name}-{cell.index}" }

pub fn focus(cell: Cell) { Window.focus(cell_id(cell)) }

// On a phone, the grids, the pad and its line only fit together once the header has scrolled away.
pub fn show_kitchen() { Window.scroll_into_view(kitchen_id) }

// In one column, a hint covers the bottom of the screen, so the grids move up.
pub fn make_room_for_hint(cell: Cell) {
  if not is_one_column() { return }
  Window.scroll_to(kitchen_id)
  Window.scroll_into_view(cell_id(cell))
}

pub fn come_back_from_hint() {
  if is_one_column() { show_kitchen() }
}

// one_column.css has this width too, and attention.tests checks that they agree.
fn is_one_column() -> Bool { Window.matches_media("(width < 62rem)") }

import test_tabs { BrowserTab, css, open_tab }
import ./helpers { cell, drawn, marked, solve_breakfast, fill }

with test_tabs

test "the first screen shows the clues of the first breakfast" {
  tab = open_tab("/")
  expect drawn(tab, "rack") == ". . . 4 ."
  expect drawn(tab, "log") == ". . 3 4 ."
  expect drawn(tab, "order") == ". . . . 3"
  expect tab.texts(css(".log .shelf")) == ["A B", "C 3 D 4", "E"]
  expect tab.is_visible("Rack slot D: pan 4, a clue") and tab.is_visible("Log slot A: blank")
}

test "a pan is written, moved and erased" {
  tab = open_tab("/")
  fill(tab, "order", 0, 5)
  fill(tab, "log", 0, 1)
  expect drawn(tab, "order") == "5 . . . 3" and drawn(tab, "log") == "1 . 3 4 ."
  fill(tab, "order", 2, 5)
  expect drawn(tab, "order") == ". . 5 . 3"
  tab.click("Erase")
  expect drawn(tab, "order") == ". . . . 3"
}

test "the pad won't move a clue, or write over one" {
  tab = open_tab("/")
  expect tab.is_disabled("Write pan 4") and tab.is_enabled("Write pan 3")
  tab.click(cell("rack", 3))
  expect tab.is_disabled("Write pan 3") and tab.is_disabled("Erase")
}

test "the pad dims the numbers that the selected grid already has" {
  tab = open_tab("/")
  fill(tab, "rack", 0, 1)
  expect tab.texts(css(".key.used")) == ["1", "4"]
  tab.click(cell("log", 0))
  expect tab.texts(css(".key.used")) == ["3", "4"]
}

test "a larger pan is drawn larger" {
  tab = open_tab("/?shift=banquet-1")
  heights = List.filled_by(12, at => tab.bounding_box(css(".key:nth-child({at + 1}) .pan")).height)
  for at in 1..12 { expect heights[at - 1] < heights[at] }

  // The handles differ, so it's the bodies whose widths are compared.
  widths = List.filled_by(12, at => tab.bounding_box(css(".key:nth-child({at + 1}) .rim")).width)
  for at in 1..12 { expect widths[at - 1] < widths[at] }
}

test "a timer is wound by its minute's share of the shift" {
  tab = open_tab("/")
  tab.click(cell("log", 0))
  wound = List.filled_by(5, at => {
    dashes = tab.attribute(css(".key:nth-child({at + 1}) .sweep"), "stroke-dasharray") else ""
    dashes.cut(' ').0.to_float().map(length => length.to_fixed(0))
  })

  // The whole dial is 214 units around.
  expect wound.filter_map(it => it) == ["43", "85", "128", "171", "214"]
}

test "undo and redo go a move at a time, and a move that changes nothing isn't one" {
  tab = open_tab("/")
  tab.click("Erase")
  expect tab.is_disabled("Undo")
  fill(tab, "rack", 0, 1)
  fill(tab, "rack", 1, 1)
  tab.click("Write pan 1")
  tab.click("Undo")
  expect drawn(tab, "rack") == "1 . . 4 ."
  tab.click("Redo")
  expect drawn(tab, "rack") == ". 1 . 4 ." and tab.is_disabled("Redo")
}

test "notes are penciled in and out" {
  tab = open_tab("/")
  tab.click(cell("rack", 1))
  tab.click("Notes")
  for number in [3, 5, 2, 5] { tab.click("Note pan {number}") }
  expect tab.texts(css(".notes span")) == ["2", "3"]
  expect tab.is_visible("Rack slot B: maybe 2 or 3") and drawn(tab, "rack") == ". . . 4 ."
  tab.click("Notes")
  fill(tab, "rack", 2, 2)
  expect tab.texts(css(".notes span")) == ["3"]
}

test "a note that couldn't show can't be written" {
  tab = open_tab("/")
  fill(tab, "rack", 0, 1)
  tab.click("Notes")
  expect tab.is_disabled("Note pan 2")
  tab.click(cell("rack", 1))
  expect tab.is_disabled("Note pan 1") and tab.is_enabled("Note pan 2")
}

test "pans that are out of order are marked" {
  tab = open_tab("/")
  fill(tab, "rack", 1, 5)
  expect marked(tab, "misplaced")
    == ["Rack slot B: pan 5, out of order", "Rack slot D: pan 4, a clue, out of order"]
  fill(tab, "rack", 4, 5)
  expect marked(tab, "misplaced").is_empty()
}

test "the selected cell lights up its slot, its pan and its minute in the other grids" {
  tab = open_tab("/")
  tab.click(cell("log", 3))
  expect marked(tab, "linked") == ["Rack slot D: pan 4, a clue", "Minute 4 of the order: blank"]
  fill(tab, "order", 2, 4)
  expect marked(tab, "linked") == ["Rack slot D: pan 4, a clue", "Log slot C: minute 3, a clue"]
}

test "the hints alone solve a puzzle of every level, at the size of a phone and of a laptop" {
  set_time_limit(5m)
  for (width, height) in [(360, 740), (1280, 720)] {
    for shift in ["breakfast-2", "lunch-2", "dinner-2", "banquet-3"] {
      tab = open_tab("/?shift={shift}", browser: "{shift}-{width}")
      tab.resize(width, height)
      expect fits(tab)
      for _ in 0..3 * tab.count(css(".cell:not(.clue)")) { tab.press("h") }
      expect tab.is_visible("Spotless!") and fits(tab)
      tab.close()
    }
  }
}

// The kitchen clips what's in it, so the grids are measured too.
fn fits(tab: BrowserTab) -> Bool {
  kitchen = tab.bounding_box(css(".kitchen"))
  not tab.overflows_horizontally(css("html")) and [".rack", ".log"].all(name => {
    grid = tab.bounding_box(css(name))
    kitchen.x <= grid.x and grid.x + grid.width <= kitchen.x + kitchen.width
  })
}

test "random clicking and typing never breaks the page" {
  set_time_limit(5m)
  for shift in ["breakfast-1", "dinner-1"] {
    open_tab("/?shift={shift}", browser: shift).run_random_steps(150)
  }
}

test "nor does it break a replay" {
  set_time_limit(5m)
  tab = open_tab("/")
  solve_breakfast(tab)
  tab.run_random_steps(60)
}

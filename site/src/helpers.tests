import json { RawJson }
import test_tabs { BoundingBox, BrowserTab, css, open_tab }

// A grid as it's drawn, with a dot for each blank.
pub fn drawn(tab: BrowserTab, grid: Str) -> Text {
  numbers = List.filled_by(tab.count(css(".cell.in-{grid}")), index => {
    tab.texts(css("#cell-{grid}-{index} svg text")).pop() else "."
  })

  numbers.join(" ")
}

pub fn cell(grid: Str, index: Int) -> Text { css("#cell-{grid}-{index}") }

pub fn fill(tab: BrowserTab, grid: Str, index: Int, number: Int) {
  tab.click(cell(grid, index))
  tab.click("Write {if grid == "log" { "minute" } else { "pan" }} {number}")
}

pub fn agree_to_start_over(tab: BrowserTab) {
  for button in ["Start over", "Clear and start over"] { tab.click(button) }
}

pub fn hold(tab: BrowserTab, key: Str, repeats: Int = 3) {
  tab.key_down(key)
  for _ in 0..repeats { tab.key_repeat(key) }
  tab.key_up(key)
}

// The cells that have a class, by their labels.
pub fn marked(tab: BrowserTab, class: Str) -> List<Text> {
  var labels = List<Text>()
  for grid in ["rack", "log", "order"] {
    for index in 0..tab.count(css(".cell.in-{grid}")) {
      if tab.count(css("#cell-{grid}-{index}.{class}")) > 0 {
        labels.push(tab.name_of(cell(grid, index)))
      }
    }
  }

  labels
}

// Solves the first breakfast, whose answer was worked out by hand. The page writes each grid's last
// number.
pub fn solve_breakfast(tab: BrowserTab) {
  for index, pan in [1, 3, 2] { fill(tab, "rack", index, pan) }
  for index, minute in [1, 2] { fill(tab, "log", index, minute) }
  for index, pan in [2, 5, 1] { fill(tab, "order", index, pan) }
}

// The saved form of some entries or notes, each grid as it's drawn from its first cell, as in
// `rack: "1 . 2"`. This pins that form, so it mustn't use the page's own types.
pub fn guesses(rack: Str = "", log: Str = "", order: Str = "") -> List<RawJson> {
  var found = List<RawJson>()
  for (grid, numbers) in [("rack", rack), ("log", log), ("order", order)] {
    for index, word in numbers.words().list() {
      if word == "." { continue }
      number = word.to_int() else panic("{word} isn't a number")
      found.push(
        json.fill_raw(`{"cell": {"grid": ?, "index": ?}, "number": ?}`, grid, index, number)
      )
    }
  }

  found
}

pub fn sheet(
  entries: List<RawJson>,
  notes: List<RawJson> = [],
  is_solved: Bool = false,
) -> RawJson {
  json.fill_raw(`{"entries": ?, "notes": ?, "is_solved": ?}`, entries, notes, is_solved)
}

pub fn saved_breakfast(tab: BrowserTab) -> Text? {
  tab.stored_file("dishwashers-rack-shifts/breakfast-1")?.text()
}

// Where a show draws each pan, as slots across and down, or "-" for one that's hidden.
pub fn spots(tab: BrowserTab) -> List<Text> {
  List.filled_by(tab.count(css(".flying")), index => {
    if tab.count(css(".pan-{index + 1}.dirty")) > 0 { return "-" }
    style = tab.attribute(css(".pan-{index + 1}"), "style") else ""
    style.replace(" ", "").replace("--x:", "").replace(";--y:", ",").replace(";", "")
  })
}

// The browser's own rounding can be out by a fraction of a pixel.
pub fn is_inside(inner: BoundingBox, outer: BoundingBox) -> Bool {
  outer.x - 0.5 <= inner.x
    and inner.x + inner.width <= outer.x + outer.width + 0.5
    and outer.y - 0.5 <= inner.y
    and inner.y + inner.height <= outer.y + outer.height + 0.5
}

pub fn phone_tab(shift: Str) -> BrowserTab {
  tab = open_tab("/?shift={shift}", browser: shift)
  tab.resize(360, 740)
  tab
}

// Whether the whole of every match is on a phone's screen.
pub fn is_on_phone(tab: BrowserTab, selector: Str) -> Bool {
  screen = BoundingBox { x: 0.0, y: 0.0, width: 360.0, height: 740.0 }
  tab.bounding_boxes(css(selector)).all(box => is_inside(box, screen))
}

// Lunch 3, with three right entries. Its rack is 1 3 / 2 6 / 4 7 / 5, its log is 1 2 / 3 5 / 4 6 /
// 7, and its order is 5 7 4 2 6 3 1.
pub fn lunch_tab() -> BrowserTab {
  tab = open_tab("/?shift=lunch-3")
  for (grid, index, number) in [("rack", 0, 1), ("log", 0, 1), ("log", 1, 2)] {
    fill(tab, grid, index, number)
  }

  tab
}

pub const lunch_begun = "1 . . . 4 . . / 1 2 3 . . . . / . . . . 6 . 1"

pub fn all_drawn(tab: BrowserTab) -> Text {
  ["rack", "log", "order"].map(grid => drawn(tab, grid)).join(" / ")
}

// The marked cells, each with its number of dots, as in "rack B 1, order A 3". Its spoken name has
// to agree.
pub fn marks(tab: BrowserTab) -> Text {
  var found = List<Text>()
  for grid in ["rack", "log", "order"] {
    for index in 0..tab.count(css(".cell.in-{grid}")) {
      dots = tab.count(css("#cell-{grid}-{index} .mark i"))
      expect tab.name_of(cell(grid, index)).cut_text("supposition ").1?.first_bytes(1)
        == (if dots > 0 { some("{dots}") } else { none })
      if dots > 0 { found.push("{grid} {Char(u8(65 + index))} {dots}") }
    }
  }

  found.join(", ")
}

// The line by the pad.
pub fn outlook(tab: BrowserTab) -> Text { tab.texts(css("#what-broke")).join("") }

pub fn has_none_open(tab: BrowserTab) -> Bool {
  tab.is_enabled("Suppose")
    and tab.is_disabled("Keep")
    and tab.is_disabled("Drop")
    and tab.count(css(".mark, #what-broke")) == 0
}

// A plain model of Undo and Redo. It mustn't use extra/undo, which the page does.
pub data Timeline<T> { now: T, past: List<T> = [], future: List<T> = [] }

pub fn Timeline.move_to(edit self, take next: T) {
  @past.push(replace(edit @now, next))
  @future.clear()
}

pub fn Timeline.undo(edit self) {
  if @past.pop() is some(earlier) { @future.push(replace(edit @now, earlier)) }
}

pub fn Timeline.redo(edit self) {
  if @future.pop() is some(later) { @past.push(replace(edit @now, later)) }
}

pub fn Timeline.forget_steps(edit self) {
  @past.clear()
  @future.clear()
}

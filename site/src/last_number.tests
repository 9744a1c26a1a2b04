// The number that the page writes in a grid's one blank, as a player meets it.
import random
import test_tabs { BrowserTab, css, open_tab, wait }
import ./helpers { Timeline, all_drawn, cell, drawn, fill, marked, marks, solve_breakfast }

with test_tabs

// The first breakfast, with these numbers in the first cells of a grid.
fn begun(grid: Str, numbers: [Int]) -> BrowserTab {
  tab = open_tab("/")
  for index, number in numbers { fill(tab, grid, index, number) }
  tab
}

// Its log is 1 2 3 4, and a blank that has been erased.
fn one_short() -> BrowserTab {
  tab = begun("log", [1, 2])
  for target in [cell("log", 4), "Erase"] { tab.click(target) }
  tab
}

test "the last number is written with the move, undone and redone with it, and saved" {
  tab = begun("log", [1])
  expect drawn(tab, "log") == "1 . 3 4 ."
  fill(tab, "log", 1, 2)
  expect drawn(tab, "log") == "1 2 3 4 5" and marked(tab, "selected") == ["Log slot B: minute 2"]
  tab.click("Undo")
  expect drawn(tab, "log") == "1 . 3 4 ."
  tab.click("Redo")
  expect drawn(tab, "log") == "1 2 3 4 5"
  tab.reload()
  expect all_drawn(tab) == ". . . 4 . / 1 2 3 4 5 / . . . . 3"
}

test "an erased cell stays blank until its grid's next number, which may be out of order" {
  tab = one_short()
  expect drawn(tab, "log") == "1 2 3 4 ."
  for target in ["Notes", "Note minute 5", "Notes"] { tab.click(target) }
  fill(tab, "rack", 0, 1)
  for target in ["Undo", "Redo", "Next shift", "Previous shift"] { tab.click(target) }
  tab.reload()
  expect drawn(tab, "log") == "1 2 3 4 ." and tab.is_visible("Log slot E: maybe 5")
  fill(tab, "log", 1, 2)
  expect drawn(tab, "log") == "1 2 3 4 ." and tab.is_disabled("Undo")
  fill(tab, "log", 1, 5)
  expect drawn(tab, "log") == "1 5 3 4 2" and tab.is_visible("Log slot E: minute 2, out of order")

  // The note was only hidden.
  for target in ["Erase", cell("log", 4), "Erase"] { tab.click(target) }
  expect tab.is_visible("Log slot E: maybe 5")
}

test "two numbers of a full grid are swapped in one move" {
  tab = begun("rack", [1, 2, 3])
  expect drawn(tab, "rack") == "1 2 3 4 5"
  fill(tab, "rack", 1, 3)
  expect drawn(tab, "rack") == "1 3 2 4 5"
  tab.click("Undo")
  expect drawn(tab, "rack") == "1 2 3 4 5"
}

test "what a hint erases stays blank" {
  tab = begun("rack", [1, 2, 3])
  tab.click("Hint")
  expect marked(tab, "hinted") == ["Rack slot B: pan 2"]
  tab.click("Erase it")
  expect drawn(tab, "rack") == "1 . 3 4 5"
}

test "a grid with a mark is the player's to finish" {
  tab = open_tab("/")
  tab.click("Suppose")
  for index, minute in [1, 2] { fill(tab, "log", index, minute) }
  expect drawn(tab, "log") == "1 2 3 4 ." and marks(tab) == "log A 1, log B 1"
  tab.click("Drop")
  expect drawn(tab, "log") == ". . 3 4 ."
}

test "Keep changes no number, though it leaves a grid with one blank and no mark" {
  tab = open_tab("/")
  tab.click("Suppose")
  for index, minute in [1, 2] { fill(tab, "log", index, minute) }
  tab.click("Keep")
  expect drawn(tab, "log") == "1 2 3 4 ." and marks(tab) == ""
}

test "Drop gives back a grid's one blank, and so does a hint that drops" {
  tab = one_short()
  tab.click("Suppose")
  fill(tab, "log", 1, 5)
  for key in each("d", "hh").chars { tab.press("{key}") }
  expect drawn(tab, "log") == "1 2 3 4 ." and tab.is_disabled("Drop")
}

test "a hint's number sets it off, so eight hints win" {
  tab = open_tab("/")
  for _ in 0..3 * 3 { tab.press("h") }
  expect all_drawn(tab) == "1 . . 4 . / 1 2 3 4 5 / . . . . 3"
  tab.click("Undo")
  expect all_drawn(tab) == "1 . . 4 . / 1 . 3 4 . / . . . . 3"
  tab.click("Redo")
  for _ in 0..5 {
    for button in ["Hint", "Show me why", "Fill it in"] { tab.click(button) }
  }

  expect tab.is_visible("Spotless!")
}

test "the page's number wins, with the usual replay, words and tick" {
  tab = open_tab("/")
  tab.click("Turn the sound off")
  solve_breakfast(tab)
  expect tab.texts(css(".minute svg text")) == ["2", "5", "1", "4", "3"]
  expect tab.has_text(css("#solved"), "That’s 11 cells from 4 clues.")
  wait(2s)
  expect tab.is_visible("Pause")
  tab.reload()
  expect tab.is_visible("Breakfast, 5 pans, 1 solved")
}

test "both digits are one move, whatever the 1 set off" {
  tab = open_tab("/?shift=banquet-7")
  for (index, pan) in [(0, 1), (1, 2), (4, 3), (5, 5), (6, 9), (8, 4), (9, 6), (10, 7), (11, 10)] {
    fill(tab, "rack", index, pan)
  }

  tab.click(cell("rack", 7))
  for (keys, ending) in [
    (["1", "2"].list(), "11 3 5 9 12"),
    (["1", "1"].list(), "12 3 5 9 11"),
    (["ctrl+z"].list(), "11 3 5 9 12"),
    (["ctrl+z"].list(), ". 3 5 9 ."),
  ] {
    for key in keys { tab.press(key) }
    expect drawn(tab, "rack") == "1 2 8 {ending} 4 6 7 10"
  }
}

fn told(tab: BrowserTab) -> Text { tab.texts(css("#last-number[role=status]")).join("") }

test "a screen reader is told which number went where, until the game next changes" {
  tab = begun("log", [1])

  // A region that came with its words might not be read out.
  expect tab.count(css("#last-number")) == 1 and told(tab) == ""
  fill(tab, "log", 1, 2)
  expect told(tab) == "The page wrote minute 5 in log slot E."
  tab.click(each("Undo", "Erase", "Next shift"))
  expect told(tab) == ""
}

test "it's told of a hint's last number, a swap's, and the one that wins" {
  tab = begun("log", [1])
  for _ in 0..2 * 3 { tab.press("h") }
  expect told(tab) == "The page wrote minute 5 in log slot E."
  for (index, pan) in [(1, 2), (2, 3), (1, 3)] { fill(tab, "rack", index, pan) }
  expect told(tab) == "The page wrote pan 2 in rack slot C."
  for index, pan in [2, 5, 1] { fill(tab, "order", index, pan) }
  expect tab.is_visible("Spotless!")
  expect told(tab) == "The page wrote pan 4 in minute 4 of the order."
}

// The seventh banquet, all right but for rack A and H, which need 1 and 12. A is selected.
fn nearly_won() -> BrowserTab {
  tab = open_tab("/?shift=banquet-7")
  for (grid, keys) in [
    ("rack", ".2.-359.4670"), ("log", "124.3.7=589."), ("order", ".76.35.8.=.."),
  ] {
    for index, key in keys.bytes {
      if key == '.' { continue }
      tab.click(cell(grid, index))
      tab.press("{Char(key)}")
    }
  }

  tab.click(cell("rack", 0))
  tab
}

test "a 1 that would win is still only the first digit of 12" {
  tab = nearly_won()
  for key in ["1", "2"] { tab.press(key) }
  expect drawn(tab, "rack") == "12 2 8 11 3 5 9 1 4 6 7 10" and tab.is_focused(cell("rack", 0))
  expect told(tab) == "The page wrote pan 1 in rack slot H."
  tab.press("ctrl+z")
  expect drawn(tab, "rack") == ". 2 8 11 3 5 9 . 4 6 7 10"
  tab.reload()
  expect tab.is_visible("Banquet, 12 pans, 0 solved")
}

test "a 1 that stands alone wins at once, and no later key takes that back" {
  (pause, keys) = each((1s, "2"), (0s, "32"), (0s, "-"), (1s, "12"))
  tab = nearly_won()
  tab.click("Turn the sound off")
  tab.press("1")
  expect tab.is_visible("Spotless!")
  wait(pause)
  for key in keys.chars { tab.press("{key}") }
  for key in ["backspace", "delete", "ctrl+z"] { tab.press(key) }
  wait(2s)
  expect tab.is_visible("Pause") and tab.is_visible("Banquet, 12 pans, 1 solved")
}

// A plain model of the first breakfast's rack, with 0 for a blank, and of its open suppositions.
data Model { rack: List<Int>, starts: List<List<Int>> = [] }

fn Model.write(edit self, index: Int, pan: Int) {
  if @rack[index] == pan { return }
  if @rack.find(pan) is some(previous) { @rack[previous] = 0 }
  @rack[index] = pan
  if @rack.count(it => it == 0) != 1 or @starts.any(start => start != @rack) { return }
  missing = 15 - @rack.sum()
  @rack = @rack.map(it => if it == 0 { missing } else { it })
}

test "the rack agrees with a plain model, through moves, suppositions, Undos and reloads" {
  set_time_limit(5m)
  var rng = random.new(1), written = 0
  tab = open_tab("/")
  var timeline = Timeline { now: Model { rack: [0, 0, 0, 4, 0] } }
  for _ in 0..400 {
    index = [0, 1, 2, 4][rng.below(4)]
    key = [
      "1", "2", "3", "5", "1", "2", "3", "5", "delete", "s", "k", "d", "ctrl+z", "ctrl+shift+z",
      "reload",
    ][rng.below(15)]
    tab.click(cell("rack", index))
    if key == "reload" { tab.reload() } else { tab.press(key) }
    var next = copy timeline.now
    match key {
      "reload" => timeline.forget_steps()
      "ctrl+z" => timeline.undo()
      "ctrl+shift+z" => timeline.redo()
      "delete" => next.rack[index] = 0
      "s" => if next.starts.size < 3 { next.starts.push(next.rack) }
      "k" => _ = next.starts.pop()
      "d" => if next.starts.pop() is some(start) { next.rack = start }
      else => next.write(index, key.to_int() else panic("the other keys are digits"))
    }

    if not key.starts_with("ctrl") and next != timeline.now { timeline.move_to(next) }
    expect drawn(tab, "rack") == timeline.now.rack.map(pan => "{pan}").join(" ").replace("0", ".")
    if told(tab) != "" { written += 1 }
  }

  expect written >= 20
}

// Suppose, Keep and Drop, as a player meets them.
import random
import test_tabs { BrowserTab, css, open_tab, wait }
import ./helpers {
  Timeline, all_drawn, cell, drawn, fill, has_none_open, hold, lunch_begun, lunch_tab, marked,
  marks, outlook, saved_breakfast, solve_breakfast,
}

with test_tabs

test "a supposition is dropped, and Undo and Redo take that as one step" {
  tab = lunch_tab()
  expect has_none_open(tab)
  tab.click("Suppose")
  expect all_drawn(tab) == lunch_begun and marks(tab) == ""
  fill(tab, "log", 5, 7)
  expect marks(tab) == "log F 1" and outlook(tab) == "1 supposition open. Rewinding objects."
  expect tab.is_visible("Log slot F: minute 7, changed in supposition 1")
  tab.click("Drop")
  expect all_drawn(tab) == lunch_begun and has_none_open(tab)
  tab.click("Undo")
  expect drawn(tab, "log") == "1 2 3 . . 7 ." and marks(tab) == "log F 1"
  expect outlook(tab) == "1 supposition open. Rewinding objects."
  tab.click("Redo")
  expect all_drawn(tab) == lunch_begun and has_none_open(tab)
}

test "Drop gives back what was overwritten, moved or erased, even after a reload" {
  tab = lunch_tab()
  for (index, pan) in [(1, 3), (2, 2)] { fill(tab, "rack", index, pan) }
  tab.click(cell("rack", 3))
  for key in ["n", "5", "6", "n", "s"] { tab.press(key) }
  fill(tab, "rack", 1, 2)
  for target in [cell("log", 1), "Erase", cell("rack", 3), "Erase", cell("rack", 6), "Notes"] {
    tab.click(target)
  }

  tab.click("Note pan 7")
  expect all_drawn(tab) == "1 2 . . 4 . . / 1 . 3 . . . . / . . . . 6 . 1"
  expect tab.is_visible("Rack slot D: blank") and tab.is_visible("Rack slot G: maybe 7")
  expect marks(tab) == "rack B 1, rack C 1, log B 1"
  expect tab.is_visible("Rack slot C: blank, changed in supposition 1")
  tab.click("Next shift")
  expect has_none_open(tab)
  tab.click("Previous shift")
  tab.reload()
  tab.click("Drop")
  expect all_drawn(tab) == "1 3 2 . 4 . . / 1 2 3 . . . . / . . . . 6 . 1"
  expect tab.is_visible("Rack slot D: maybe 5 or 6") and tab.is_visible("Rack slot G: blank")
}

test "three can be open, and one that's kept belongs to the one around it" {
  tab = lunch_tab()
  for (grid, index, number) in [("log", 5, 6), ("log", 6, 7), ("rack", 2, 5)] {
    tab.press("s")
    fill(tab, grid, index, number)
  }

  expect marks(tab) == "rack C 3, log F 1, log G 2" and tab.is_disabled("Suppose")
  tab.press("s")
  expect outlook(tab) == "3 suppositions open. The rack is out of order."
  tab.press("d")
  expect outlook(tab) == "2 suppositions open. Nothing has broken yet."
  supposed = "1 . . . 4 . . / 1 2 3 . . 6 7 / . . . . 6 . 1"
  expect all_drawn(tab) == supposed
  tab.click("Keep")
  expect all_drawn(tab) == supposed and marks(tab) == "log F 1, log G 1"
  tab.click("Drop")
  expect all_drawn(tab) == lunch_begun and has_none_open(tab)
  for key in ["ctrl+z", "k", "d", "k"] { tab.press(key) }
  expect all_drawn(tab) == supposed and has_none_open(tab)

  // The keys that did nothing left no step to undo.
  for key in ["ctrl+z", "d"] { tab.press(key) }
  expect all_drawn(tab) == lunch_begun
}

test "a mark is that of the innermost supposition that began with another number there" {
  tab = lunch_tab()
  for (keys, expected) in [
    ("s2", "rack A 1"),
    ("1", ""),
    ("2s", "rack A 1"),
    ("1", "rack A 2"),
    ("s", "rack A 2"),
    ("k", "rack A 2"),
    ("k", ""),
  ] {
    tab.click(cell("rack", 0))
    for key in keys.chars { tab.press("{key}") }
    expect marks(tab) == expected
  }
}

test "Start over takes suppositions too, once it has said so" {
  tab = lunch_tab()
  tab.click("Suppose")
  for (grid, index) in [("rack", 0), ("log", 0), ("log", 1)] {
    tab.click(cell(grid, index))
    tab.click("Erase")
  }

  clues = ". . . . 4 . . / . . 3 . . . . / . . . . 6 . 1"
  tab.click("Start over")
  expect tab.texts(css("dialog p")) == [
    "This clears every number and note that you’ve written in this shift. Your open suppositions go too.",
  ]

  tab.press(each("s", "d", "k"))
  expect all_drawn(tab) == clues
  tab.click("Clear and start over")
  expect all_drawn(tab) == clues and has_none_open(tab) and tab.is_disabled("Start over")
  for button in ["Undo", "Drop"] { tab.click(button) }
  expect all_drawn(tab) == lunch_begun and has_none_open(tab)
}

test "winning keeps every supposition" {
  tab = open_tab("/")
  tab.click("Turn the sound off")
  for _ in 0..2 { tab.click("Suppose") }
  solve_breakfast(tab)

  // Every grid has a mark, so its last number is the player's to write.
  for (grid, index, number) in [("rack", 4, 5), ("log", 4, 5), ("order", 3, 4)] {
    expect tab.name_of(cell(grid, index)).ends_with("blank")
    fill(tab, grid, index, number)
  }

  tab.press("d")
  expect tab.is_visible("Spotless!") and tab.is_visible("Replay the shift")
  wait(2s)
  expect tab.is_visible("Pause") and tab.count(css(".mark")) == 0
  tab.reload()
  expect tab.is_visible("Spotless!") and tab.is_visible("Breakfast, 5 pans, 1 solved")
  tab.click("Start over")
  expect tab.has_text(css("dialog"), "your tick")
    and not tab.has_text(css("dialog"), "suppositions")
}

test "each of the three parts two digits" {
  tab = open_tab("/?shift=banquet-7")
  tab.click(cell("rack", 7))
  for key in ["1", "s", "2"] { tab.press(key) }
  expect drawn(tab, "rack") == ". . 8 . . . . 2 . . . ." and marks(tab) == "rack H 1"
  tab.press("d")
  expect drawn(tab, "rack") == ". . 8 . . . . 1 . . . ." and marks(tab) == ""
  for key in ["s", "1", each("k", "d"), "2"] { tab.press(key) }
  expect drawn(tab, "rack") == ". . 8 . . . . 2 . . . ."

  // Two digits that are joined stay inside their supposition.
  for key in ["s", "1", "2"] { tab.press(key) }
  expect drawn(tab, "rack") == ". . 8 . . . . 12 . . . ."
  tab.press("d")
  expect drawn(tab, "rack") == ". . 8 . . . . 2 . . . ."
}

test "each closes a hint, unless it can't apply" {
  tab = lunch_tab()
  for key in ["h", "d", "k"] { tab.press(key) }
  for key in ["s", "s", "k", "d"] {
    expect tab.count(css("#hint")) == 1
    tab.press(key)
    expect tab.count(css("#hint")) == 0
    tab.press("h")
  }
}

test "the keys don't repeat when they're held" {
  tab = lunch_tab()
  for _ in 0..3 {
    expect tab.is_enabled("Suppose")
    hold(tab, "s")
  }

  for key in ["d", "k", "d"] {
    expect tab.is_enabled("Drop")
    hold(tab, key)
  }

  expect has_none_open(tab)
}

test "nor do they act in a field, behind the guide, or with Ctrl, Alt or Command" {
  key = each("s", "d", "k")
  tab = open_tab("/")
  tab.click("Suppose")
  for held in ["ctrl", "alt", "meta"] { tab.press("{held}+{key}") }
  tab.click("How to play")
  for pressed in [key, "escape"] { tab.press(pressed) }
  tab.press_in("Shift", key)
  tab.click("Undo")
  expect has_none_open(tab) and tab.is_disabled("Undo")
}

test "the line gives the first thing that has broken, and drops nothing" {
  tab = open_tab("/")
  tab.click("Suppose")
  for (entries, broken) in [
    ([("order", 0, 5), ("order", 1, 2), ("order", 2, 1)].list(), "Replaying objects."),
    ([("log", 4, 5), ("rack", 4, 5), ("rack", 1, 2)].list(), "Rewinding objects."),
    ([("log", 0, 2), ("log", 1, 1)].list(), "The log is out of order."),
    ([("rack", 0, 3)].list(), "The rack is out of order."),
  ] {
    for (grid, index, number) in entries { fill(tab, grid, index, number) }
    expect outlook(tab) == "1 supposition open. {broken}"
    expect tab.has_text(css("#replaying"), "one of your entries is wrong")
  }
}

test "the line agrees with the cards beside the kitchen, whatever is written" {
  set_time_limit(2m)
  var rng = random.new(1), seen = Set<Text>()
  tab = open_tab("/")
  tab.click("Suppose")
  for _ in 0..150 {
    tab.click(cell(["rack", "log", "order", "order"][rng.below(4)], rng.below(5)))
    tab.press(["1", "2", "3", "4", "5", "delete", "delete"][rng.below(7)])
    expected = if tab.has_text(css("#status"), "The rack has to grow") {
      "The rack is out of order."
    } else if tab.has_text(css("#status"), "The log has to grow") {
      "The log is out of order."
    } else if tab.has_text(css("#rewinding"), "is wrong") {
      "Rewinding objects."
    } else if tab.has_text(css("#replaying"), "is wrong") {
      "Replaying objects."
    } else {
      "Nothing has broken yet."
    }

    expect outlook(tab) == "1 supposition open. {expected}"
    seen.add(expected)
    if rng.chance(0.1) {
      for key in ["d", "s"] { tab.press(key) }
    }
  }

  expect seen.size == 5
}

test "a hint erases an unmarked mistake first, and then drops from the lowest wrong mark" {
  tab = lunch_tab()
  fill(tab, "order", 0, 2)
  for (grid, index, number) in [("log", 5, 6), ("rack", 1, 2), ("rack", 6, 7)] {
    tab.click("Suppose")
    fill(tab, grid, index, number)
  }

  tab.click("Hint")
  expect marked(tab, "hinted") == ["Minute 1 of the order: pan 2"]
  tab.click("Erase it")
  expect tab.is_visible("Minute 1 of the order: blank, changed in supposition 3")
  tab.click("Hint")
  expect marked(tab, "hinted") == ["Rack slot B: pan 2, changed in supposition 2"]
  tab.click("Drop supposition 2 and any inside it")
  expect all_drawn(tab) == "1 . . . 4 . . / 1 2 3 . . 6 . / 2 . . . 6 . 1"
  expect outlook(tab).starts_with("1 supposition open.") and marks(tab) == "log F 1"
  expect tab.count(css("#hint")) == 0
  tab.click("Undo")
  expect outlook(tab).starts_with("3 suppositions open.")
  expect marks(tab) == "rack B 2, rack G 3, log F 1, order A 3"
}

test "the lowest mark comes first wherever its cell is" {
  tab = lunch_tab()
  for (grid, index, number) in [("order", 0, 2), ("rack", 1, 2)] {
    tab.click("Suppose")
    fill(tab, grid, index, number)
  }

  for _ in 0..2 { tab.press("h") }
  expect all_drawn(tab) == lunch_begun and has_none_open(tab)
}

test "with nothing wrong, a hint fills a blank for the innermost supposition" {
  tab = open_tab("/")
  for key in ["s", "s", "h", "h", "h"] { tab.press(key) }
  expect drawn(tab, "rack") == "1 . . 4 ." and marks(tab) == "rack A 2"
  tab.click("Drop")
  expect drawn(tab, "rack") == ". . . 4 ."
}

test "a hint that writes back what a supposition erased takes the mark away" {
  tab = open_tab("/?shift=lunch-3")
  fill(tab, "rack", 0, 1)
  for button in ["Suppose", "Erase"] { tab.click(button) }
  expect marks(tab) == "rack A 1"
  for _ in 0..3 { tab.press("h") }
  expect drawn(tab, "rack") == "1 . . . 4 . ." and marks(tab) == ""
  expect outlook(tab) == "1 supposition open. Nothing has broken yet."
}

// The spoken names of the first three cells of the rack, which give their numbers and notes.
fn work_shown(tab: BrowserTab) -> List<Text> {
  List.filled_by(3, index => tab.name_of(cell("rack", index)).cut(',').0)
}

// A plain model remembers what was shown at each Suppose.
data Remembered { shown: List<Text>, at_suppose: List<List<Text>> = [] }

test "Drop shows what was there at its Suppose, through any moves, Undos and reloads" {
  set_time_limit(5m)
  var rng = random.new(1), drops = 0
  tab = open_tab("/")
  var timeline = Timeline { now: Remembered { shown: work_shown(tab) } }
  for _ in 0..300 {
    key = [
      "s", "s", "k", "d", "1", "2", "3", "2", "n", "delete", "undo", "redo", "reload",
    ][rng.below(13)]
    var next = copy timeline.now
    match key {
      "s" => if next.at_suppose.size < 3 { next.at_suppose.push(next.shown) }
      "k" => _ = next.at_suppose.pop()
      "d" => if next.at_suppose.pop() is some(shown) {
        next.shown = shown
        if shown != timeline.now.shown { drops += 1 }
      }
      else => {}
    }

    tab.click(cell("rack", rng.below(3)))
    if key == "reload" {
      tab.reload()
      timeline.forget_steps()
    } else if key == "undo" {
      tab.press("ctrl+z")
      timeline.undo()
    } else if key == "redo" {
      tab.press("ctrl+shift+z")
      timeline.redo()
    } else {
      before = saved_breakfast(tab)
      tab.press(key)
      if key is not "s" | "k" | "d" { next.shown = work_shown(tab) }

      // A move may change only notes that are hidden.
      if next != timeline.now or saved_breakfast(tab) != before { timeline.move_to(next) }
    }

    expect work_shown(tab) == timeline.now.shown
    expect (outlook(tab).first_bytes(1).to_int() else 0) == timeline.now.at_suppose.size
  }

  expect drops >= 5
}

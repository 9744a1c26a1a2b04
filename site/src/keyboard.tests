import random
import test_tabs { BrowserTab, css, open_tab, wait }
import ./helpers { cell, drawn, hold }

with test_tabs

test "the arrows cross between the grids, and digits are written where they lead" {
  tab = open_tab("/")
  for key in ["1", "right", "3", "right", "1", "down", "down", "5", "down", "left", "4"] {
    tab.press(key)
  }

  expect drawn(tab, "rack") == "1 3 . 4 ."
  expect drawn(tab, "log") == "1 2 3 4 5"  // The page wrote the 2.
  expect drawn(tab, "order") == ". . . 4 3"
  expect tab.is_focused(cell("order", 3))
}

test "digits that aren't pans, or that are clues, do nothing" {
  tab = open_tab("/")
  for key in ["0", "6", "4", "x", "ctrl+1"] { tab.press(key) }
  expect drawn(tab, "rack") == ". . . 4 ." and tab.is_disabled("Undo")
}

test "keys erase, undo, redo and take notes" {
  tab = open_tab("/")
  for key in ["1", "backspace", "2", "delete", "ctrl+z"] { tab.press(key) }
  expect drawn(tab, "rack") == "2 . . 4 ."
  for key in ["ctrl+shift+z", "n", "1", "2"] { tab.press(key) }
  expect tab.is_visible("Rack slot A: maybe 1 or 2")
}

// In the first banquet, rack slots A and B are blank, and no clue in the rack is 1, 2, 10 or 12.
test "two quick digits are one number, and one step to undo" {
  tab = open_tab("/?shift=banquet-1")
  for key in ["1", "right", "1", "2"] { tab.press(key) }
  expect drawn(tab, "rack").starts_with("1 12 8 ")
  tab.press("ctrl+z")
  expect drawn(tab, "rack").starts_with("1 . 8 ")
}

test "a pause or another move parts two digits" {
  tab = open_tab("/?shift=banquet-1")
  tab.press("1")
  wait(1s)
  tab.press("2")
  expect drawn(tab, "rack").starts_with("2 . 8 ")
  for key in ["1", "right", "2"] { tab.press(key) }
  expect drawn(tab, "rack").starts_with("1 2 8 ")
  for key in ["1", "ctrl+z", "2"] { tab.press(key) }
  expect drawn(tab, "rack").starts_with("1 2 8 ")
  for key in ["1", "ctrl+z", "0"] { tab.press(key) }
  expect drawn(tab, "rack").starts_with("1 10 8 ")
}

// In the third banquet, pan 10 is a clue in the rack.
test "each key is one note, at any speed" {
  pause = each(0ms, 500ms, 2s)
  tab = open_tab("/?shift=banquet-3")
  tab.click(cell("rack", 1))
  tab.click("Notes")
  for (keys, notes) in [
    ("123", "1 or 2 or 3"),
    ("=-0", "1 or 2 or 3 or 11 or 12"),
    ("11", "1 or 2 or 3 or 11 or 12"),
    ("10", "2 or 3 or 11 or 12"),
  ] {
    for key in keys.chars {
      tab.press("{key}")
      wait(pause)
    }

    expect tab.name_of(cell("rack", 1)) == "Rack slot B: maybe {notes}"
  }
}

test "10, 11 and 12 have keys of their own in ink too" {
  tab = open_tab("/?shift=banquet-7")
  for (index, keys) in [(3, "-"), (11, "0"), (7, "12")] {
    tab.click(cell("rack", index))
    for key in keys.chars { tab.press("{key}") }
  }

  expect drawn(tab, "rack") == ". . 8 11 . . . 12 . . . 10"
  tab.click(cell("rack", 1))
  tab.press("=")
  expect drawn(tab, "rack") == ". 12 8 11 . . . . . . . 10"

  // Neither - nor = is a second digit, so the 1 before it is a move of its own.
  for key in ["1", each("-", "="), "ctrl+z"] { tab.press(key) }
  expect drawn(tab, "rack") == ". 1 8 11 . . . . . . . 10"
}

test "those keys do nothing at a smaller level, or with Ctrl, Alt or Command" {
  for (shift, held) in [
    ("lunch-3", ""),
    ("dinner-1", ""),
    ("banquet-7", "ctrl+"),
    ("banquet-7", "alt+"),
    ("banquet-7", "meta+"),
  ] {
    tab = open_tab("/?shift={shift}")
    for _ in 0..2 {
      for key in ["0", "-", "="] { tab.press("{held}{key}") }
      tab.click("Notes")
    }

    expect tab.is_disabled("Undo") and tab.is_disabled("Start over")
  }
}

test "holding a key down is one note" {
  tab = open_tab("/?shift=banquet-7")
  tab.click("Notes")
  hold(tab, "=", repeats: 1)
  expect tab.is_visible("Rack slot A: maybe 12")
}

// In the first banquet, pan 12 is a clue in the order, so it can't be written there.
test "two digits that are refused leave Redo as it was" {
  tab = open_tab("/?shift=banquet-1")
  tab.click(cell("order", 0))
  for key in ["1", "right", "6", "ctrl+z", "1", "2"] { tab.press(key) }
  expect drawn(tab, "order").starts_with("1 . . 2 ")
  tab.click("Redo")
  expect drawn(tab, "order").starts_with("1 6 . 2 ")
}

test "switching between notes and ink parts two digits" {
  tab = open_tab("/?shift=banquet-1")
  for key in ["n", "1", "n", "2"] { tab.press(key) }
  expect drawn(tab, "rack").starts_with("2 . 8 ")
  tab.click("Erase")
  expect tab.is_visible("Rack slot A: maybe 1")
}

// The order's cells, and which of Undo and Redo have a move to offer.
fn order_and_history(tab: BrowserTab) -> (List<Text>, Bool, Bool) {
  cells = List.filled_by(3, index => tab.name_of(cell("order", index)))
  (cells, tab.is_enabled("Undo"), tab.is_enabled("Redo"))
}

// The second banquet's order starts with five blanks, and refuses pans 2, 3 and 12.
test "typing a number does just what its button on the pad does" {
  set_time_limit(5m)
  typist = open_tab("/?shift=banquet-2", browser: "typist")
  clicker = open_tab("/?shift=banquet-2", browser: "clicker")
  for tab in [typist, clicker] { tab.click(cell("order", 0)) }
  var rng = random.new(1), needs_pause = false
  for _ in 0..300 {
    number = [1, 2, 4, 10, 11, 12][rng.below(6)]
    other = ["Notes", "Erase", "Undo", "Undo", "Redo", cell("order", rng.below(3))][rng.below(6)]
    if rng.chance(0.5) {
      is_noting = typist.is_visible("Note pan 1")
      if needs_pause and not is_noting { wait(1s) }
      if number > 9 and (is_noting or rng.chance(0.5)) {
        typist.press(["0", "-", "="][number - 10])
      } else {
        for digit in "{number}".chars { typist.press("{digit}") }
      }

      button = css(".key:nth-child({number})")
      if clicker.is_enabled(button) { clicker.click(button) }
      needs_pause = number == 1 and not is_noting
    } else if clicker.is_enabled(other) {
      for tab in [typist, clicker] { tab.click(other) }
    }

    expect order_and_history(typist) == order_and_history(clicker)
  }
}

test "typing a shift's number writes nothing on the board" {
  tab = open_tab("/")
  tab.press_in("Shift", "1")
  expect drawn(tab, "rack") == ". . . 4 ."
}

test "holding the hint key down gives one hint, and holding an arrow keeps moving" {
  tab = open_tab("/")
  for key in ["h", "right"] { hold(tab, key, repeats: 5) }
  expect tab.is_visible("Show me why") and drawn(tab, "rack") == ". . . 4 ."
  expect tab.is_focused(cell("log", 1))
}

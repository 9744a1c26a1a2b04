import test_tabs { css, open_tab, wait }
import ./helpers { agree_to_start_over, all_drawn, cell, drawn, fill, marked, solve_breakfast }

with test_tabs

const breakfast = "Breakfast, 5 pans, 0 solved"
const lunch = "Lunch, 7 pans, 0 solved"

test "each level keeps its own shift, and each shift its own work" {
  tab = open_tab("/")
  fill(tab, "rack", 0, 1)
  tab.click(lunch)
  expect drawn(tab, "order") == ". 3 . 1 . . ." and tab.is_disabled("Undo")
  tab.click("Next shift")
  expect tab.address().ends_with("?shift=lunch-2")
  tab.click(breakfast)
  expect drawn(tab, "rack") == "1 . . 4 ." and tab.is_disabled("Previous shift")
  tab.click(lunch)
  expect tab.value("Shift") == "2"
}

test "coming back to a shift selects its first blank, with Notes off and nothing to undo" {
  tab = open_tab("/?shift=lunch-3")
  for index, pan in [1, 3] { fill(tab, "rack", index, pan) }
  for target in [cell("log", 1), "Notes", "Note minute 2", "Next shift", "Previous shift"] {
    tab.click(target)
  }

  expect marked(tab, "selected") == ["Rack slot C: blank"] and tab.is_disabled("Undo")
  expect tab.attribute("Notes", "aria-pressed") == "false" and tab.is_visible("Log slot B: maybe 2")
}

test "a copied link opens the same puzzle for a friend, without the answers" {
  tab = open_tab("/?shift=dinner-1")
  fill(tab, "rack", 0, 1)
  tab.click("Copy a link to this shift")
  link = tab.copied() else ""
  expect link.starts_with("http") and link.ends_with("/?shift=dinner-1")
  friend = open_tab("/?shift=dinner-1", browser: "friend")
  expect drawn(friend, "rack") == ". . . . . . 3 7 ."
}

test "a broken link falls back to the usual shift" {
  tab = open_tab("/?shift=brunch-0")
  expect tab.address().ends_with("?shift=breakfast-1")
}

test "a shift's number can be typed, if there is such a shift" {
  tab = open_tab("/")
  for (typed, opened) in [("40", 40), ("0", 40), ("soon", 40), ("1,000", 1000), ("9999", 9999)] {
    tab.type("Shift", typed)
    tab.press("enter")
    expect tab.address().ends_with("?shift=breakfast-{opened}")
    tab.press("tab")
    expect tab.value("Shift") == "{opened}"
  }

  expect tab.is_disabled("Next shift")
}

test "a shift that doesn't exist is told how they're numbered, and the open one stays" {
  tab = open_tab("/?shift=banquet-3")
  fill(tab, "rack", 0, 1)
  for typed in ["10000", "0", "soon", "soon", ""] {
    for key in ["enter", "tab"] {
      tab.type("Shift", typed)
      expect tab.count(css(".toast")) == 0
      tab.press(key)
      expect tab.has_text(css(".toast"), "Shifts are numbered from 1 to 9999.")
      expect tab.texts(css(".toast, [role=alert]")).size == 1
      expect tab.address().ends_with("?shift=banquet-3") and tab.value("Shift") == "3"
      expect drawn(tab, "rack") == "1 . . 9 . . 4 . 6 10 . ."
      wait(10s)
    }
  }
}

test "starting over can be undone" {
  tab = open_tab("/")
  expect tab.is_disabled("Start over")
  fill(tab, "rack", 0, 1)
  agree_to_start_over(tab)
  expect drawn(tab, "rack") == ". . . 4 ."
  tab.click("Undo")
  expect drawn(tab, "rack") == "1 . . 4 ."
}

test "starting over selects the first blank and leaves Notes on, and Undo leaves the selection" {
  tab = open_tab("/?shift=lunch-3")
  for target in [cell("order", 2), "Notes", "Note pan 2"] { tab.click(target) }
  agree_to_start_over(tab)
  expect marked(tab, "selected") == ["Rack slot A: blank"]
  expect tab.attribute("Notes", "aria-pressed") == "true"
  tab.click("Undo")
  expect tab.is_visible("Minute 3 of the order: maybe 2")
  expect marked(tab, "selected") == ["Rack slot A: blank"]
}

test "a solved shift keeps its work and its tick until the player agrees to lose them" {
  tab = open_tab("/")
  solve_breakfast(tab)
  tab.click("Start over")
  expect tab.is_visible("Start Breakfast 1 over?")
  expect tab.texts(css("dialog p")) == [
    "This clears every number and note that you’ve written in this shift, and your tick for solving it.",
  ]

  tab.press("escape")
  tab.reload()
  expect tab.is_visible("Spotless!") and tab.is_visible("Breakfast, 5 pans, 1 solved")
  agree_to_start_over(tab)
  expect tab.is_visible("Work out the shift: 11 blanks left") and tab.is_visible(breakfast)
  tab.click("Undo")
  expect tab.is_visible("Spotless!") and tab.is_visible("Breakfast, 5 pans, 1 solved")
}

test "no key plays behind the question, and declining leaves Undo and Redo as they were" {
  tab = open_tab("/?shift=lunch-3")
  fill(tab, "rack", 0, 1)
  fill(tab, "log", 0, 1)
  tab.click("Undo")
  before = all_drawn(tab)
  tab.click("Start over")
  expect tab.texts(css("dialog p"))
    == ["This clears every number and note that you’ve written in this shift."]
  for key in ["2", "backspace", "h", "ctrl+z", each("enter", "escape")] { tab.press(key) }
  expect all_drawn(tab) == before and tab.count(css("#hint, dialog")) == 0
  tab.click("Redo")
  expect drawn(tab, "rack").starts_with("1 ") and drawn(tab, "log").starts_with("1 ")
  for _ in 0..2 { tab.press("ctrl+z") }
  expect tab.is_disabled("Undo") and tab.is_disabled("Start over")
}

test "the question is withdrawn if another tab changes the work that it's about" {
  first = open_tab("/")
  fill(first, "rack", 0, 1)
  first.click("Start over")
  fill(open_tab("/?shift=lunch-1"), "order", 0, 7)
  wait(1s)
  expect first.is_visible("Keep my work")
  solve_breakfast(open_tab("/?shift=breakfast-1"))
  wait(1s)
  expect first.count(css("dialog")) == 0 and first.is_visible("Breakfast, 5 pans, 1 solved")
}

// site/test/shifts.sh pins every puzzle in a native build. This shows that the page's script
// agrees.
test "a link to the last shift of each level opens the puzzle that it always has" {
  set_time_limit(120s)
  for (level, clues) in [
    ("breakfast", ". . . . 3 / . . . . 5 / 3 5 . . ."),
    ("lunch", ". . . . . . 5 / . . . 4 . . . / . 6 . . . . 2"),
    ("dinner", ". . . . . 2 . . . / . . . . . . 8 . 6 / 4 . . 2 . . . . 5"),
    ("banquet", ". . 4 . 10 . . . . 11 . . / . . 6 . . 3 . 12 . . . 9 / 8 . 7 . . . . 1 3 . . ."),
  ] {
    tab = open_tab("/?shift={level}-9999", browser: level)
    expect all_drawn(tab) == clues
  }
}

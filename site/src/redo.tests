import test_tabs { BrowserTab, css, open_tab }
import ./helpers { all_drawn, cell, fill, solve_breakfast }

with test_tabs

fn start_over(tab: BrowserTab) {
  for button in ["Start over", "Clear and start over"] { tab.click(button) }
}

fn is_solved(tab: BrowserTab) -> Bool {
  is_spotless = tab.is_visible("Spotless!")
  expect tab.is_visible("Breakfast, 5 pans, {if is_spotless { 1 } else { 0 }} solved")
  is_spotless
}

fn redo(tab: BrowserTab, by_key: Bool) {
  if by_key { tab.press("ctrl+shift+z") } else { tab.click("Redo") }
}

test "when Undo brings back a solved shift, Redo starts over again and gives back the second try" {
  by_key = each(false, true)
  tab = open_tab("/")
  solve_breakfast(tab)
  start_over(tab)
  for grid in ["rack", "log"] { fill(tab, grid, 0, 1) }
  for _ in 0..3 { tab.press("ctrl+z") }
  expect is_solved(tab)
  redo(tab, by_key)
  expect tab.count(css("dialog")) == 0 and not is_solved(tab)
  expect all_drawn(tab) == ". . . 4 . / . . 3 4 . / . . . . 3" and tab.is_focused(cell("log", 0))
  for _ in 0..2 { redo(tab, by_key) }
  expect all_drawn(tab) == "1 . . 4 . / 1 . 3 4 . / . . . . 3" and tab.is_disabled("Redo")
  for _ in 0..3 { tab.press("ctrl+z") }
  expect is_solved(tab)
}

test "a win can't be undone, and offers no Redo" {
  tab = open_tab("/")
  solve_breakfast(tab)
  for key in ["ctrl+z", "ctrl+shift+z"] {
    tab.press(key)
    expect is_solved(tab) and not tab.is_visible("Redo") and not tab.is_visible("Undo")
  }
}

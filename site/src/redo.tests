import random
import test_tabs { BrowserTab, css, open_tab }
import ./helpers {
  Timeline, agree_to_start_over, all_drawn, cell, fill, saved_breakfast, solve_breakfast,
}

with test_tabs

fn is_solved(tab: BrowserTab) -> Bool {
  is_spotless = tab.is_visible("Spotless!")
  expect tab.is_visible("Breakfast, 5 pans, {if is_spotless { 1 } else { 0 }} solved")
  is_spotless
}

fn redo(tab: BrowserTab, by_key: Bool) {
  if by_key { tab.press("ctrl+shift+z") } else { tab.click("Redo") }
}

test "when Undo brings back a solved shift, Redo starts over again and gives back the second try" {
  by_key = each(false, true)
  tab = open_tab("/")
  solve_breakfast(tab)
  agree_to_start_over(tab)
  for grid in ["rack", "log"] { fill(tab, grid, 0, 1) }
  for _ in 0..3 { tab.press("ctrl+z") }
  expect is_solved(tab)
  redo(tab, by_key)
  expect tab.count(css("dialog")) == 0 and not is_solved(tab)
  expect all_drawn(tab) == ". . . 4 . / . . 3 4 . / . . . . 3" and tab.is_focused(cell("log", 0))
  for _ in 0..2 { redo(tab, by_key) }
  expect all_drawn(tab) == "1 . . 4 . / 1 . 3 4 . / . . . . 3" and tab.is_disabled("Redo")
  for _ in 0..3 { tab.press("ctrl+z") }
  expect is_solved(tab)
}

test "a win can't be undone, and offers no Redo" {
  tab = open_tab("/")
  solve_breakfast(tab)
  for key in ["ctrl+z", "ctrl+shift+z"] {
    tab.press(key)
    expect is_solved(tab) and not tab.is_visible("Redo") and not tab.is_visible("Undo")
  }
}

// What's on the screen, and what's saved, which has the hidden notes and the suppositions too.
data Snapshot { numbers: List<Text>, is_solved: Bool, saved: Text? }

fn snapshot_of(tab: BrowserTab) -> Snapshot {
  numbers = tab.texts(css(".cell svg text"))
  Snapshot { numbers, is_solved: is_solved(tab), saved: saved_breakfast(tab) }
}

test "until another move, Redo gives back exactly what Undo took, through wins and Start overs" {
  set_time_limit(5m)
  var rng = random.new(1), redos_of_solved = 0
  tab = open_tab("/")
  solve_breakfast(tab)
  var timeline = Timeline { now: snapshot_of(tab) }
  for _ in 0..200 {
    step = [
      "undo", "undo", "undo", "redo", "redo", "start over", "win", "1", "2", "n", "s", "d",
      "delete",
    ][rng.below(13)]
    if step == "undo" {
      tab.press("ctrl+z")
      if not timeline.now.is_solved { timeline.undo() }
    } else if step == "redo" {
      redo(tab, by_key: timeline.future.is_empty() or rng.chance(0.5))
      if timeline.now.is_solved and not timeline.future.is_empty() { redos_of_solved += 1 }
      timeline.redo()
    } else {
      // Whatever changes the game is a move. Hints win in several of them.
      loop {
        match step {
          "start over" => if tab.is_enabled("Start over") { agree_to_start_over(tab) }
          "win" => tab.press("h")
          else => tab.press(step)
        }

        next = snapshot_of(tab)
        if next != timeline.now { timeline.move_to(next) }
        if step != "win" or timeline.now.is_solved { break }
      }
    }

    expect snapshot_of(tab) == timeline.now
    expect (tab.is_visible("Redo") and tab.is_enabled("Redo")) == not timeline.future.is_empty()
  }

  expect redos_of_solved >= 3
}

test "Undo goes back 1,000 steps" {
  set_time_limit(5m)
  tab = open_tab("/")
  for key in ["1", "right", "n"] { tab.press(key) }
  for _ in 0..1000 { tab.press("2") }
  for _ in 0..999 { tab.press("ctrl+z") }
  expect tab.is_visible("Rack slot B: maybe 2")
  tab.click("Undo")
  expect tab.is_visible("Rack slot B: blank") and tab.is_disabled("Undo")
}

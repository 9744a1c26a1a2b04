import test_tabs { BrowserTab, css, open_tab, wait }
import ../helpers { agree_to_start_over, drawn, solve_breakfast, spots }

with test_tabs

// The first breakfast is washed as 2 5 1 4 3, and leaves the rack 1 3 / 2 4 / 5.
const final_spots: List<Text> = ["0,0", "0,1", "1,0", "1,1", "0,2"]

fn solved_tab() -> BrowserTab {
  tab = open_tab("/")
  solve_breakfast(tab)
  tab
}

fn caption(tab: BrowserTab) -> Text { tab.texts(css(".caption")).join("") }

fn chalked(tab: BrowserTab) -> List<Text> { tab.texts(css(".log .shelf")) }

test "solving starts a replay, which begins empty and ends on both grids" {
  tab = solved_tab()
  expect tab.has_text(css("#solved"), "That’s 11 cells from 4 clues.")
  expect tab.is_visible("Breakfast, 5 pans, 1 solved")
  expect tab.texts(css("#curiosity b")) == ["2 pans", "3 pans"]
  wait(1600ms)
  expect spots(tab) == ["-", "-2.1,1.55", "-", "-", "-"] and chalked(tab).all(row => row == "")
  expect caption(tab) == "Minute 1: pan 2 is washed."
  wait(20s)
  expect spots(tab) == final_spots and chalked(tab) == ["1 2", "3 4", "5"]
  expect tab.is_visible("Replay the shift") and tab.is_disabled("Next minute")
}

test "a minute is played from the order, and paused in the middle of its bumps" {
  tab = solved_tab()
  tab.click("Play minute 5, pan 3")
  wait(750ms)
  tab.click("Pause")
  wait(10s)
  expect caption(tab) == "Pan 3 bumps pan 4, the first larger one on shelf 1."
  expect spots(tab) == ["0,0", "0,1", "1,0", "0.6,0.45", "1,1"]
  expect tab.name_of(css(".pan-4")) == "Pan 4, bumped off shelf 1"
  expect tab.name_of(css(".pan-2")) == "Pan 2, on shelf 2, place 1"
  tab.click("Next minute")
  wait(10s)
  expect caption(tab) == "Pan 5 finds nothing larger on shelf 3, and fills a new slot at minute 5."
}

test "rewinding a minute climbs back up, and calls off the automatic replay" {
  tab = solved_tab()
  tab.click("Rewind a minute")
  expect caption(tab) == "The log shows which slot minute 5 filled. Lift pan 5 out of it."
  wait(1600ms)
  expect caption(tab) == "Pan 5 climbs to shelf 2, and frees pan 4, the largest smaller one there."
  wait(20s)
  expect caption(tab) == "So minute 5 washed pan 3, and back in the sink it goes."
  expect spots(tab) == ["0,0", "0,1", "-", "1,0", "1,1"] and chalked(tab) == ["1 2", "3 4", ""]
}

test "a shift that was solved earlier waits to be played, and takes no moves" {
  tab = solved_tab()
  tab.reload()
  for key in ["backspace", "2", "ctrl+z", "h"] { tab.press(key) }
  wait(2s)
  expect spots(tab) == final_spots and tab.is_visible("Replay the shift")
  agree_to_start_over(tab)
  expect drawn(tab, "rack") == ". . . 4 ." and tab.is_visible("Breakfast, 5 pans, 0 solved")
}

test "a shift that's solved in another tab closes the hint, and waits to be played" {
  first = open_tab("/")
  for button in ["Turn the sound off", "Hint"] { first.click(button) }
  second = solved_tab()
  wait(4s)
  expect second.is_visible("Pause")
  expect first.is_visible("Spotless!") and first.is_visible("Breakfast, 5 pans, 1 solved")
  expect first.count(css("#hint")) == 0 and not first.is_visible("Redo")
  expect first.is_visible("Replay the shift") and spots(first) == final_spots
}

test "a solved shift that Undo brings back plays by itself, but not after it has been left" {
  tab = solved_tab()
  tab.click("Turn the sound off")
  agree_to_start_over(tab)
  tab.click("Undo")
  expect tab.is_enabled("Redo")
  wait(2500ms)
  expect tab.is_visible("Pause")
  for button in ["Next shift", "Previous shift"] { tab.click(button) }
  wait(2500ms)
  expect tab.is_visible("Spotless!") and not tab.is_visible("Redo")
  expect tab.is_visible("Replay the shift") and spots(tab) == final_spots
}

test "the next puzzle can be started in the middle of a replay" {
  tab = solved_tab()
  wait(3s)
  tab.click("Start shift 2")
  wait(20s)
  expect tab.value("Shift") == "2" and tab.count(css(".flying")) == 0
  tab.click("Previous shift")
  tab.click("Move up to Lunch, with 7 pans")
  expect drawn(tab, "order") == ". 3 . 1 . . ."
}

test "winning moves the focus to the replay, but browsing past a solved shift doesn't" {
  tab = solved_tab()
  expect tab.is_focused("Replay the shift")
  tab.click("Lunch, 7 pans, 0 solved")
  tab.click("Breakfast, 5 pans, 1 solved")
  expect tab.is_visible("Replay the shift") and tab.is_focused("Breakfast, 5 pans, 1 solved")
}

import random
import test_tabs { BrowserTab, css, open_tab, wait }
import ./helpers { all_drawn, cell, drawn, fill, marks, solve_breakfast, won_sheet }

with test_tabs

const key = "dishwashers-rack"

// What an earlier version saved for Lunch 3, first with one entry and then with two.
const first_save =
  `{"sheets":{"lunch-3":{"entries":[{"cell":{"grid":"rack","index":0},"number":1}]}}}`

const second_save = `{"sheets":{"lunch-3":{"entries":[{"cell":{"grid":"rack","index":0},"number":1},{"cell":{"grid":"log","index":0},"number":1}]}}}`

// After a crash, or while it's busy loading, a tab sees the browser's texts as they were a while
// ago. The latest ones then turn up, unless the tab has written over them.
fn with_stale_text(tab: BrowserTab, stale: Text?, steps: fn()) {
  latest = tab.stored(:unsent, key)
  tab.store(:unsent, key, stale, is_heard: false)
  steps()
  if tab.stored(:unsent, key) == stale { tab.store(:unsent, key, latest) }
  wait(1s)
}

// Each of these shifts has a blank at minute 1, which can take pan 2 or pan 5.
const shifts = ["lunch-1", "lunch-3", "dinner-2"]

// The numbers on the board, which of them is at minute 1, and how many suppositions are open.
fn shown(tab: BrowserTab) -> List<Text> {
  tab.texts(css(".cell svg text, #what-broke")) + [tab.name_of(cell("order", 0))]
}

test "opening or playing a shift costs no work, tick or Undo, however stale the tab's storage is" {
  set_time_limit(5m)
  var rng = random.new(1)
  solver = open_tab("/")
  solver.store(:unsent, key, second_save)
  solve_breakfast(solver)
  solver.click("Next shift")
  var texts: List<Text?> = [none, some(first_save)]
  tabs = shifts.map(shift => open_tab("/?shift={shift}"))
  for round in 0..30 {
    // Each shift gets a move, so that it has something new to lose.
    var undone = List<List<Text>>()
    for tab in tabs {
      texts.push(tab.stored(:unsent, key))
      if rng.chance(0.3) { tab.press(["s", "k", "d"][rng.below(3)]) }
      undone.push(shown(tab))
      fill(tab, "order", 0, if tab.has_text(cell("order", 0), "2") { 5 } else { 2 })
    }

    // Only a crash goes back to before these tabs were opened, and they don't outlast it.
    is_crash = round % 2 == 1
    stale = texts[if is_crash { rng.below(3) } else { 2 + rng.below(texts.size - 2) }]
    before = tabs.map(tab => shown(tab))
    (opened, plays) = (rng.below(shifts.size), rng.chance(0.5))
    with_stale_text(solver, stale, () => {
      late = open_tab("/?shift={shifts[opened]}")
      if plays {
        late.click(cell("order", 2))
        for pressed in ["n", "7"] { late.press(pressed) }
      }

      late.close()
    })

    // That was only a note, so no shift may show anything different.
    for at, tab in tabs {
      if is_crash { tab.reload() }
      expect shown(tab) == before[at] and tab.is_visible("Breakfast, 5 pans, 1 solved")
      if is_crash or (plays and at == opened) { continue }
      tab.click("Undo")
      expect shown(tab) == undone[at]
      tab.click("Redo")
    }
  }
}

// Breakfast 1 is solved. Lunch 3 has pan 1 in rack A, and then a supposition put PAN in rack B.
fn last_version(pan: Int) -> Text {
  text = `{"level":"lunch","numbers":{"lunch":3,"dinner":8},"sheets":{"breakfast-1":WON,"lunch-3":{"entries":[A,{"cell":{"grid":"rack","index":1},"number":PAN}],"notes":[],"is_solved":false},"lunch-3/1":{"entries":[A],"notes":[],"is_solved":false}},"taken_in":{}}`
  text
    .replace("PAN", "{pan}")
    .replace("[A", `[{"cell":{"grid":"rack","index":0},"number":1}`)
    .replace("WON", won_sheet())
}

fn upgraded_tab() -> BrowserTab {
  tab = open_tab("/")
  tab.store(:unsent, key, last_version(2))
  tab.visit("/")
  tab
}

test "the last version's work opens with its ticks, its suppositions and its latest shifts" {
  tab = upgraded_tab()
  expect drawn(tab, "rack") == "1 2 . . 4 . ." and marks(tab) == "rack B 1"
  tab.click("Drop")
  tab.reload()
  expect drawn(tab, "rack") == "1 . . . 4 . ." and tab.is_disabled("Drop")
  tab.click("Dinner, 9 pans, 0 solved")
  expect tab.value("Shift") == "8"
  tab.click("Breakfast, 5 pans, 1 solved")
  for button in ["Start over", "Clear and start over"] { tab.click(button) }
  tab.visit("/")
  expect drawn(tab, "rack") == ". . . 4 ." and tab.is_visible("Breakfast, 5 pans, 0 solved")
  solve_breakfast(tab)
  expect tab.is_visible("Breakfast, 5 pans, 1 solved")
    and tab.stored(:unsent, key) == last_version(2)
}

test "a move in a tab with the last version replaces that shift's work, and no other's" {
  lunch = upgraded_tab()
  fill(lunch, "log", 0, 1)
  breakfast = open_tab("/?shift=breakfast-1")
  for button in ["Start over", "Clear and start over"] { breakfast.click(button) }
  fill(breakfast, "rack", 0, 1)
  lunch.store(:unsent, key, last_version(3))
  wait(1s)
  expect all_drawn(lunch) == "1 3 . . 4 . . / . . 3 . . . . / . . . . 6 . 1"
    and marks(lunch) == "rack B 1"
  expect drawn(breakfast, "rack") == "1 . . 4 ." and breakfast.is_enabled("Undo")
}

test "a move before a crash's loss has come back doesn't cost the last version's solved shift" {
  tab = upgraded_tab()
  with_stale_text(tab, each(none, some(`{"sheets":{"breakfast-1":{}}}`)), () => {
    tab.visit("/?shift=breakfast-1")
    tab.press("1")
  })

  expect tab.is_visible("Spotless!") and tab.is_visible("Breakfast, 5 pans, 1 solved")
  tab.reload()
  expect tab.is_visible("Spotless!")
}

test "moves that couldn't be saved outlast another tab's save of another shift" {
  tab = open_tab("/")
  tab.set_storage_full(true)
  fill(tab, "rack", 0, 1)
  tab.set_storage_full(false)
  fill(open_tab("/?shift=lunch-1"), "order", 0, 7)
  wait(1s)
  expect drawn(tab, "rack") == "1 . . 4 ." and tab.is_enabled("Undo")
}

// What versions 1 to 3 of the page saved. The texts are written out here, and not by the page's
// own types, so that they pin the old format.
import json { RawJson }
import random
import test_tabs { BrowserTab, TabStorageArea, css, open_blank_tab, open_tab, wait }
import ./helpers {
  agree_to_start_over, all_drawn, cell, drawn, fill, guesses, has_none_open, marks, sheet,
  solve_breakfast,
}

with test_tabs

const key = "dishwashers-rack"

// One shift's entries, with every field left out that can be.
fn bare_save(shift: Str, entries: List<RawJson>) -> Text {
  var sheets = Map<Text, RawJson>()
  sheets[shift] = json.fill_raw(`{"entries": ?}`, entries)
  json.fill(`{"sheets": ?}`, sheets)
}

fn solved_breakfast() -> RawJson {
  sheet(guesses(rack: "1 3 2 . 5", log: "1 2 . . 5", order: "2 5 1 4 ."), is_solved: true)
}

test "a save in version 1's form opens with its shift and its notes, from either area" {
  text = json.fill(
    `{"level": "lunch", "numbers": {"lunch": 12}, "sheets": {"lunch-12": ?}}`,
    sheet(guesses(rack: "1"), notes: guesses(log: ". 2")),
  )

  for area in [TabStorageArea.local, TabStorageArea.unsent] {
    tab = open_blank_tab(browser: area.name)

    // A test can't store in `:unsent` until the page has been opened.
    if area == :unsent { tab.visit("/") }
    tab.store(area, key, text)
    tab.visit("/")
    expect drawn(tab, "rack") == "1 . . . . . 4" and tab.is_visible("Log slot B: maybe 2")
  }
}

test "version 1's work replaces today's whenever it changes, and only then" {
  tab = open_blank_tab()
  tab.store(:local, key, bare_save("breakfast-1", guesses(rack: "1")))
  tab.visit("/")
  fill(tab, "rack", 4, 5)
  tab.reload()
  expect drawn(tab, "rack") == "1 . . 4 5"

  // That version is still open in another tab.
  tab.store(:local, key, bare_save("breakfast-1", guesses(rack: "2")))
  wait(1s)
  expect drawn(tab, "rack") == "2 . . 4 ."
  tab.store(:local, key, bare_save("breakfast-1", guesses(rack: "3")), is_heard: false)
  tab.reload()
  expect drawn(tab, "rack") == "3 . . 4 ."
}

test "version 1's work replaces version 2's only once it differs from what that took in" {
  tab = open_tab("/")
  version_2 = json.fill(
    `{"sheets": {"breakfast-1": ?}, "taken_in": {"breakfast-1": ?}}`,
    sheet(guesses(rack: "1 3")),
    sheet(guesses(rack: "1")),
  )

  tab.store(:unsent, key, version_2)
  for (version_1, opened) in [("1", "1 3 . 4 ."), ("2", "2 . . 4 .")] {
    tab.store(:local, key, bare_save("breakfast-1", guesses(rack: version_1)))
    tab.reload()
    expect drawn(tab, "rack") == opened
  }
}

test "version 2's work opens with no supposition" {
  tab = open_tab("/?shift=lunch-3")
  text = json.fill(
    `{"level": "lunch", "numbers": {"lunch": 3}, "sheets": {"lunch-3": ?}, "taken_in": {}}`,
    sheet(guesses(rack: "1")),
  )

  tab.store(:unsent, key, text)
  tab.reload()
  expect drawn(tab, "rack") == "1 . . . 4 . ." and has_none_open(tab)
}

// Version 2 knows nothing of suppositions, so it leaves the sheet of one that version 3 opened.
test "a shift that was won in a tab with version 2 has no supposition left to drop" {
  tab = open_tab("/")
  text = json.fill(`{"sheets": {"breakfast-1/1": {}, "breakfast-1": ?}}`, solved_breakfast())
  tab.store(:unsent, key, text)
  tab.reload()
  tab.press("d")
  expect tab.is_visible("Spotless!") and tab.is_visible("Breakfast, 5 pans, 1 solved")
}

// Breakfast 1 is solved. Lunch 3 has pan 1 in rack A, and then a supposition put a pan in rack B.
fn version_3(supposed_pan: Int) -> Text {
  json.fill(
    `
      {
        "level": "lunch",
        "numbers": {"lunch": 3, "dinner": 8},
        "sheets": {"breakfast-1": ?, "lunch-3": ?, "lunch-3/1": ?},
        "taken_in": {}
      }
      `,
    solved_breakfast(),
    sheet(guesses(rack: "1 {supposed_pan}")),
    sheet(guesses(rack: "1")),
  )
}

fn upgraded_tab() -> BrowserTab {
  tab = open_tab("/")
  tab.store(:unsent, key, version_3(supposed_pan: 2))
  tab.visit("/")
  tab
}

test "version 3's work opens with its ticks, its suppositions and its latest shifts" {
  tab = upgraded_tab()
  expect drawn(tab, "rack") == "1 2 . . 4 . ." and marks(tab) == "rack B 1"
  tab.click("Drop")
  tab.reload()
  expect drawn(tab, "rack") == "1 . . . 4 . ." and tab.is_disabled("Drop")
  tab.click("Dinner, 9 pans, 0 solved")
  expect tab.value("Shift") == "8"
  tab.click("Breakfast, 5 pans, 1 solved")
  agree_to_start_over(tab)
  tab.visit("/")
  expect drawn(tab, "rack") == ". . . 4 ." and tab.is_visible("Breakfast, 5 pans, 0 solved")
  solve_breakfast(tab)
  expect tab.is_visible("Breakfast, 5 pans, 1 solved")
    and tab.stored(:unsent, key) == version_3(supposed_pan: 2)
}

test "a move in a tab with version 3 replaces that shift's work, and no other's" {
  lunch = upgraded_tab()
  fill(lunch, "log", 0, 1)
  breakfast = open_tab("/?shift=breakfast-1")
  agree_to_start_over(breakfast)
  fill(breakfast, "rack", 0, 1)
  lunch.store(:unsent, key, version_3(supposed_pan: 3))
  wait(1s)
  expect all_drawn(lunch) == "1 3 . . 4 . . / . . 3 . . . . / . . . . 6 . 1"
    and marks(lunch) == "rack B 1"
  expect drawn(breakfast, "rack") == "1 . . 4 ." and breakfast.is_enabled("Undo")
}

test "a record that was saved over an old save's work names that work, in this form" {
  record = json.fill(
    `{"saves": [{"work": {"sheet": ?, "starts": []}, "earlier": {"sheet": ?, "starts": [?]}}]}`,
    sheet(guesses(rack: "1")),
    sheet(guesses(rack: "1 2")),
    sheet(guesses(rack: "1")),
  )

  tab = upgraded_tab()
  tab.click("Drop")
  expect tab.stored_file("dishwashers-rack-shifts/lunch-3")?.text() == record
  tab.reload()
  expect drawn(tab, "rack") == "1 . . . 4 . ." and has_none_open(tab)
}

// After a crash, or while it's busy loading, a tab sees the browser's texts as they were a while
// ago. The latest ones then turn up, unless the tab has written over them.
fn with_stale_text(tab: BrowserTab, stale: Text?, steps: fn()) {
  latest = tab.stored(:unsent, key)
  tab.store(:unsent, key, stale, is_heard: false)
  steps()
  if tab.stored(:unsent, key) == stale { tab.store(:unsent, key, latest) }
  wait(1s)
}

test "a move before a crash's loss has come back doesn't cost version 3's solved shift" {
  tab = upgraded_tab()
  with_stale_text(tab, each(none, some(`{"sheets":{"breakfast-1":{}}}`)), () => {
    tab.visit("/?shift=breakfast-1")
    tab.press("1")
  })

  expect tab.is_visible("Spotless!") and tab.is_visible("Breakfast, 5 pans, 1 solved")
  tab.reload()
  expect tab.is_visible("Spotless!")
}

// Each of these shifts has a blank at minute 1, which can take pan 2 or pan 5.
const shifts = ["lunch-1", "lunch-3", "dinner-2"]

// The numbers on the board, which of them is at minute 1, and how many suppositions are open.
fn board_and_outlook(tab: BrowserTab) -> List<Text> {
  tab.texts(css(".cell svg text, #what-broke")) + [tab.name_of(cell("order", 0))]
}

test "opening or playing a shift costs no work, tick or Undo, however stale the tab's storage is" {
  set_time_limit(5m)
  var rng = random.new(1)
  solver = open_tab("/")

  // An old save of Lunch 3 has two entries. It once had one, and before that there was none.
  solver.store(:unsent, key, bare_save("lunch-3", guesses(rack: "1", log: "1")))
  solve_breakfast(solver)
  solver.click("Next shift")
  var texts: List<Text?> = [none, some(bare_save("lunch-3", guesses(rack: "1")))]
  tabs = shifts.map(shift => open_tab("/?shift={shift}"))
  for round in 0..30 {
    // Each shift gets a move, so that it has something new to lose.
    var undone = List<List<Text>>()
    for tab in tabs {
      texts.push(tab.stored(:unsent, key))
      if rng.chance(0.3) { tab.press(["s", "k", "d"][rng.below(3)]) }
      undone.push(board_and_outlook(tab))
      fill(tab, "order", 0, if tab.has_text(cell("order", 0), "2") { 5 } else { 2 })
    }

    // Only a crash goes back to before these tabs were opened, and they don't outlast it.
    is_crash = round % 2 == 1
    stale = texts[if is_crash { rng.below(3) } else { 2 + rng.below(texts.size - 2) }]
    before = tabs.map(tab => board_and_outlook(tab))
    (opened, plays) = (rng.below(shifts.size), rng.chance(0.5))
    with_stale_text(solver, stale, () => {
      late = open_tab("/?shift={shifts[opened]}")
      if plays {
        late.click(cell("order", 2))
        for pressed in ["n", "7"] { late.press(pressed) }
      }

      late.close()
    })

    // That was only a note, so no shift may show anything different.
    for at, tab in tabs {
      if is_crash { tab.reload() }
      expect board_and_outlook(tab) == before[at] and tab.is_visible("Breakfast, 5 pans, 1 solved")
      if is_crash or (plays and at == opened) { continue }
      tab.click("Undo")
      expect board_and_outlook(tab) == undone[at]
      tab.click("Redo")
    }
  }
}

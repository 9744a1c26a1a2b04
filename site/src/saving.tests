// Today's saving. old_saves.tests has what older versions saved, and site/test has a real crash.
import json
import test_tabs { BrowserTab, TabStorageArea, open_tab, wait }
import ./helpers {
  all_drawn, cell, drawn, fill, guesses, has_none_open, lunch_begun, lunch_tab, marks, outlook,
  sheet,
}

with test_tabs

test "a new visit carries on where the last one stopped" {
  tab = open_tab("/")
  tab.click("Lunch, 7 pans, 0 solved")
  fill(tab, "order", 0, 7)
  tab.click("Notes")
  tab.press("right")
  tab.press("right")
  tab.press("2")
  tab.visit("/")
  expect drawn(tab, "order") == "7 3 . 1 . . ."
  expect tab.is_visible("Minute 3 of the order: maybe 2")
}

test "a shift's record and the visits are written and read in this form" {
  // Pan 1 is in rack A. Then a supposition put pan 3 in rack B, and noted minute 2 in log A.
  record = json.fill(
    `{"saves": [{"work": {"sheet": ?, "starts": [?]}}]}`,
    sheet(guesses(rack: "1 3"), notes: guesses(log: "2")),
    sheet(guesses(rack: "1")),
  )

  visit = `{"level":"lunch","number":3}`
  writer = open_tab("/?shift=lunch-3")
  for key in ["1", "s", "right", "3", "right", "n", "2"] { writer.press(key) }
  reader = open_tab("/", browser: "reader")
  for (name, text) in [
    ("shifts/lunch-3", record[..]),
    ("visits/lunch", visit),
    ("visits/any", visit),
  ] {
    expect writer.stored_file("dishwashers-rack-{name}")?.text() == text
    reader.store_file("dishwashers-rack-{name}", text.bytes)
  }

  reader.visit("/")
  expect drawn(reader, "rack") == "1 3 . . 4 . ." and marks(reader) == "rack B 1"
  expect reader.is_visible("Log slot A: maybe 2")
}

// A browser keeps texts and files. It's the texts that a crash can lose.
fn clear_texts(tab: BrowserTab) {
  for area in [TabStorageArea.local, TabStorageArea.unsent] {
    for key in tab.stored_keys(area) { tab.store(area, key, none, is_heard: false) }
  }
}

test "work isn't kept in the browser's texts, so it opens without them" {
  tab = open_tab("/")
  fill(tab, "rack", 0, 1)
  clear_texts(tab)
  tab.reload()
  expect drawn(tab, "rack") == "1 . . 4 ."
}

test "three suppositions open without the browser's texts, and a link carries none" {
  tab = lunch_tab()
  for pan in [2, 3, 5] {
    tab.click("Suppose")
    fill(tab, "rack", 1, pan)
  }

  tab.click("Copy a link to this shift")
  expect (tab.copied() else "").ends_with("/?shift=lunch-3")
  expect has_none_open(open_tab("/?shift=lunch-3", browser: "friend"))
  clear_texts(tab)
  for shown in ["3", "2", "."] {
    tab.reload()
    tab.click("Drop")
    expect drawn(tab, "rack") == "1 {shown} . . 4 . ."
  }

  expect has_none_open(tab)
}

test "two tabs on one shift share their moves, and neither can undo the other's" {
  first = open_tab("/")
  second = open_tab("/")
  fill(first, "rack", 0, 1)
  fill(second, "rack", 4, 5)
  wait(1s)
  expect drawn(first, "rack") == "1 . . 4 5" and drawn(second, "rack") == "1 . . 4 5"
  expect first.is_disabled("Undo") and second.is_enabled("Undo")
}

test "two tabs on different shifts leave each other alone" {
  first = open_tab("/?shift=breakfast-1")
  second = open_tab("/?shift=lunch-1")
  fill(first, "rack", 0, 1)
  fill(second, "order", 0, 7)
  wait(1s)
  expect first.is_enabled("Undo")
  for tab in [first, second] { tab.reload() }
  expect drawn(first, "rack") == "1 . . 4 ." and drawn(second, "order") == "7 3 . 1 . . ."
}

test "a supposition can be dropped in another tab" {
  first = lunch_tab()
  first.click("Suppose")
  fill(first, "rack", 1, 2)
  second = open_tab("/?shift=lunch-3")
  expect drawn(second, "rack") == "1 2 . . 4 . ."
  for tab in [first, second] {
    // The 2 is wrong, but only the answer shows that.
    expect marks(tab) == "rack B 1"
      and outlook(tab) == "1 supposition open. Nothing has broken yet."
  }

  second.click("Drop")
  wait(1s)
  for tab in [first, second] { expect all_drawn(tab) == lunch_begun and has_none_open(tab) }
}

test "two tabs hear each other's Suppose and Keep, though no number changes" {
  first = lunch_tab()
  second = open_tab("/?shift=lunch-3")
  for tab in [first, second, first] { tab.click("Suppose") }
  wait(1s)
  expect first.is_disabled("Suppose") and second.is_disabled("Suppose")
  for tab in [second, first, second] { tab.click("Keep") }
  wait(1s)
  expect has_none_open(first) and has_none_open(second) and first.is_disabled("Undo")
}

test "the game goes on when nothing can be saved" {
  tab = open_tab("/")
  tab.set_storage_full(true)
  fill(tab, "rack", 0, 1)
  fill(tab, "rack", 4, 5)
  expect drawn(tab, "rack") == "1 . . 4 5"
}

test "moves that couldn't be saved outlast another tab's save of another shift" {
  tab = open_tab("/")
  tab.set_storage_full(true)
  fill(tab, "rack", 0, 1)
  tab.set_storage_full(false)
  fill(open_tab("/?shift=lunch-1"), "order", 0, 7)
  wait(1s)
  expect drawn(tab, "rack") == "1 . . 4 ." and tab.is_enabled("Undo")
}

test "storage that can't be read is a fresh start" {
  tab = open_tab("/")
  tab.store(:local, "dishwashers-rack", "not json")
  tab.store(:unsent, "dishwashers-rack", "not json")
  for key in ["shifts/breakfast-1", "visits/any"] {
    tab.store_file("dishwashers-rack-{key}", "not json".bytes)
  }

  tab.reload()
  expect drawn(tab, "rack") == ". . . 4 ."
}

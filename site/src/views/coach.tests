import test_tabs { BoundingBox, BrowserTab, css, open_tab }
import ../helpers { cell, drawn, fill, is_inside, is_on_phone, marked, phone_tab }

with test_tabs

test "a hint says where to look, then why, and only then fills the cell" {
  tab = open_tab("/")
  tab.click(cell("order", 0))
  tab.click("Hint")
  expect tab.texts(css("#hint p")) == ["Only one number fits in rack slot A."]
  expect marked(tab, "hinted") == ["Rack slot A: blank"]
  tab.click("Show me why")
  expect tab.is_visible("So pan 1 ends up in slot A.") and drawn(tab, "rack") == ". . . 4 ."
  tab.click("Fill it in")
  expect drawn(tab, "rack") == "1 . . 4 ." and tab.count(css("#hint")) == 0
}

test "a hint is filled in with ink, even while taking notes with another cell selected" {
  tab = open_tab("/")
  for key in ["n", "h", "h", "right", "h"] { tab.press(key) }
  expect drawn(tab, "rack") == "1 . . 4 ."
}

test "a move or another shift takes a stale hint away, and the next starts from its nudge" {
  tab = open_tab("/")
  for key in ["h", "h", "1"] { tab.press(key) }
  expect tab.count(css("#hint")) == 0
  tab.click("Hint")
  expect tab.is_visible("Show me why")
  tab.click("Next shift")
  expect tab.count(css("#hint")) == 0
}

test "what isn't a move leaves a hint as it is, and filling it in leaves the selection" {
  tab = open_tab("/?shift=lunch-3")

  // Rack A has nothing to erase, and pan 4 is a clue in the rack.
  for key in ["h", "h", "delete", "4", "n"] { tab.press(key) }
  tab.click(cell("log", 0))
  tab.press("n")
  expect tab.is_visible("Fill it in") and tab.is_disabled("Undo")
  tab.click("Fill it in")
  expect drawn(tab, "rack") == "1 . . . 4 . ." and marked(tab, "selected") == ["Log slot A: blank"]
}

test "a hint points out a mistake, and erases it" {
  tab = open_tab("/")
  fill(tab, "order", 1, 1)
  tab.click("Hint")
  expect tab.is_visible("You’ve written that minute 2 washed pan 1, and that isn’t so.")
  tab.click("Erase it")
  expect drawn(tab, "order") == ". . . . 3"
}

test "a rewinding hint draws the route from the bottom shelf up" {
  tab = open_tab("/")
  for (index, minute) in [(0, 1), (1, 2), (4, 5)] { fill(tab, "log", index, minute) }
  for (index, pan) in [(0, 1), (4, 5)] { fill(tab, "rack", index, pan) }
  for key in ["h", "h"] { tab.press(key) }
  expect tab.name_of(css("#hint .diagram")) == "After minute 5: 1 B / C 4 / 5"
  expect tab.count(css(".arrow")) == 3

  // The last arrow leads from the first place of the bottom shelf to the second of the one above.
  line = css(".arrow:last-child line")
  expect (tab.attribute(line, "x1"), tab.attribute(line, "x2")) == (some("56"), some("152"))
}

test "the status counts the blanks, and says when a full board is wrong" {
  tab = open_tab("/")
  expect tab.texts(css("#status h2")) == ["Work out the shift: 11 blanks left"]
  fill(tab, "log", 0, 5)
  expect tab.has_text(css("#status"), "The log has to grow")
  for (index, minute) in [(0, 1), (1, 2), (4, 5)] { fill(tab, "log", index, minute) }
  for (index, pan) in [(0, 1), (1, 3), (2, 2), (4, 5)] { fill(tab, "rack", index, pan) }
  for index, pan in [5, 2, 1] { fill(tab, "order", index, pan) }
  for target in [cell("order", 3), "Erase"] { tab.click(target) }
  expect tab.texts(css("#status h2")) == ["Work out the shift: 1 blank left"]
  fill(tab, "order", 3, 4)
  expect tab.texts(css("#status h2")) == ["Not quite"]
}

// With just these entries, all of them right, the engine is stuck, and Hint used to do nothing.
test "there's a hint even where right entries have hidden the engine's way forward" {
  tab = open_tab("/?shift=dinner-9423")
  for (index, pan) in [(0, 1), (8, 9)] { fill(tab, "rack", index, pan) }
  for (index, minute) in [(0, 1), (1, 2), (2, 3), (3, 4), (8, 9)] {
    fill(tab, "log", index, minute)
  }

  fill(tab, "order", 7, 8)
  tab.click("Hint")
  expect marked(tab, "hinted") == ["Rack slot E: blank"]
  tab.click("Show me why")
  expect tab.texts(css("#hint p")) == [
    "Pan 6 can only go in rack slot E, F or G.",
    "Suppose pan 6 ends up in slot F. Then rewinding shows that minute 9 washed pan 5. But the order has that at another minute.",
    "Suppose pan 6 ends up in slot G. Then rewinding shows that minute 9 washed pan 5. But the order has that at another minute.",
    "So pan 6 ends up in slot E.",
  ]

  // The sketches are of the board that the step is reasoned from, which doesn't have pan 9 yet.
  expect tab.name_of(css("#hint .scratch:nth-of-type(2) .diagram"))
    == "After minute 9: 1 B C 5 E / 6 G / 7 I"
  tab.click("Fill it in")
  expect drawn(tab, "rack") == "1 . . 5 6 . . 7 9"
}

// The hinted cell, the first line of the words and the button are all on the screen, uncovered.
fn expect_hint_in_view(tab: BrowserTab) {
  expect is_on_phone(tab, ".hinted") and is_on_phone(tab, "#hint, #hint button, .words")
  expect not tab.bounding_box(css(".hinted")).overlaps(tab.bounding_box(css("#hint")))
  opening = tab.bounding_box(css(".words"))
  expect is_inside(BoundingBox { ..tab.bounding_boxes(css("#hint p"))[0], height: 20.0 }, opening)
  expect not opening.overlaps(tab.bounding_box(css("#hint > button")))
}

test "the third banquet's first hint is that slot A always has the smallest pan" {
  tab = phone_tab("banquet-3")
  for button in ["Hint", "Show me why"] { tab.click(button) }
  expect tab.has_text(css("#hint"), "slot A always has the smallest pan.")
  tab.click("Fill it in")
  expect tab.is_visible("Rack slot A: pan 1")
}

// Dinner 17 has the tallest grids.
test "on a phone, each stage of each hint is seen with its cell, and then the pad is back" {
  set_time_limit(5m)
  tab = phone_tab(each("banquet-3", "dinner-17"))

  // The page writes each grid's last number without a hint.
  for left in reverse 0..tab.count(css(".cell:not(.clue)")) - 3 {
    tab.click("Hint")
    expect_hint_in_view(tab)

    // Someone who only wanted a nudge can still write the number.
    expect not tab.bounding_box(css(".keys")).overlaps(tab.bounding_box(css("#hint")))
    tab.click("Show me why")
    expect_hint_in_view(tab)
    tab.click("Fill it in")
    if left > 0 { expect is_on_phone(tab, ".rack, .log, .counter, .cabinet") }
  }

  // The replay has no pad, and stands the log above the rack, which can be taller than the screen.
  expect tab.is_visible("Spotless!") and is_on_phone(tab, ".rack, .counter, .cabinet")
}

test "a mistake is seen with its cell from anywhere on the page, however the hint ends" {
  set_time_limit(2m)
  tab = phone_tab("banquet-3")
  for ending in ["Erase it", "Close the hint", "Write pan 1"] {
    fill(tab, "rack", 0, 2)
    tab.click(css("#replaying"))
    expect not is_on_phone(tab, "#cell-rack-0")
    tab.press("h")
    expect_hint_in_view(tab)
    tab.scroll_by(css(".counter"), 0.0, 1000.0)
    expect not is_on_phone(tab, "#cell-rack-0")
    expect not tab.bounding_box(css(".shifts")).overlaps(tab.bounding_box(css("#hint")))
    tab.click(ending)
    expect is_on_phone(tab, ".kitchen")
  }
}

test "a hint that drops a supposition is seen with its cell, and then the pad is back" {
  set_time_limit(2m)
  tab = phone_tab("dinner-17")
  tab.click("Suppose")
  fill(tab, "order", 6, 9)
  tab.click("Hint")
  expect_hint_in_view(tab)
  expect not tab.overflows_horizontally(css("#hint"))
    and not tab.overflows_horizontally(css("#hint > button"))
  tab.click("Drop supposition 1 and any inside it")
  expect is_on_phone(tab, ".kitchen")
}

test "a long explanation scrolls to its end, while its cell and its button stay put" {
  set_time_limit(2m)
  tab = phone_tab("dinner-9423")
  while tab.count(css("#hint .diagram")) < 2 {
    expect tab.count(css("#solved")) == 0
    tab.press("h")
  }

  expect_hint_in_view(tab)
  opening = tab.bounding_box(css(".words"))
  expect tab.bounding_boxes(css("#hint .diagram")).all(sketch => sketch.height < opening.height)
  expect not is_inside(tab.bounding_box(css(".conclusion")), opening)
  tab.scroll_by(css(".words"), 0.0, 2000.0)
  expect is_inside(tab.bounding_box(css(".conclusion")), opening)
  expect is_on_phone(tab, ".hinted, #hint button") and not tab.overflows_horizontally(css(".words"))
}

test "a win's words don't say who filled the cells" {
  for (shift, cells) in [("breakfast-1", 11), ("lunch-3", 17)] {
    tab = open_tab("/?shift={shift}")
    for _ in 0..3 * cells { tab.press("h") }
    expect tab.texts(css("#solved p"))[0].starts_with("That’s {cells} cells from 4 clues. ")
  }
}

fn won_by_hints(shift: Str) -> BrowserTab {
  tab = open_tab("/?shift={shift}")
  for _ in 0..3 * tab.count(css(".cell:not(.clue)")) { tab.press("h") }
  tab
}

test "the last banquet offers neither a next shift nor a next level" {
  set_time_limit(2m)
  tab = won_by_hints("banquet-9999")
  expect tab.texts(css("#solved p"))[0].starts_with("That’s 25 cells from 11 clues. ")
  expect tab.count(css("#solved button")) == 0
}

test "the last breakfast offers only the lunch that was last open, in any tab" {
  tab = won_by_hints("breakfast-9999")
  expect tab.texts(css("#solved button")) == ["Move up to Lunch, with 7 pans"]
  _ = open_tab("/?shift=lunch-40")
  tab.click("Move up to Lunch, with 7 pans")
  expect tab.address().ends_with("?shift=lunch-40")
}

test "a hint for a slot with nothing after it doesn't speak of larger numbers" {
  tab = open_tab("/")
  for index, minute in [1, 2] { fill(tab, "log", index, minute) }
  tab.click(cell("log", 4))
  tab.click("Erase")
  for _ in 0..5 { tab.press("h") }
  expect tab.texts(css("#hint p"))[0].ends_with(
    "Of those that are left, only minute 5 leaves enough smaller ones to go before slot E."
  )
}

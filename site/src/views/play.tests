import test_tabs { BrowserTab, css, open_tab }
import ../helpers { cell, is_inside, is_on_phone, phone_tab }

with test_tabs

fn note(tab: BrowserTab, grid: Str, keys: Str) {
  tab.click(cell(grid, 1))
  for key in keys.chars { tab.press("{key}") }
}

// Notes have a line height of 1, so the height of each is the size of its type.
fn are_readable(tab: BrowserTab, grid: Str) -> Bool {
  outline = tab.bounding_box(cell(grid, 1))
  boxes = tab.bounding_boxes(css("#cell-{grid}-1 .notes > *"))
  boxes.all(box => box.height >= 9.0 and is_inside(box, outline))
}

fn notes_in_rack_b(tab: BrowserTab) -> Text { tab.texts(css("#cell-rack-1 .notes > *")).join(" ") }

test "on a phone, the selected cell's notes can all be read, and a full cell counts the rest" {
  tab = phone_tab("banquet-3")
  tab.click("Notes")
  pad = tab.bounding_box(css(".keys"))
  note(tab, "rack", "123578-=")
  expect tab.texts(css("#selected-notes b")) == ["1, 2, 3, 5, 7, 8, 11, 12"]
  list = tab.bounding_box(css("#selected-notes b"))
  expect list.height >= 12.0 and not list.overlaps(pad) and tab.bounding_box(css(".keys")) == pad
  expect is_on_phone(tab, "#selected-notes, #cell-rack-1, .keys, .tools:first-child button")

  // The pad's last row is in view once the header has scrolled away.
  tab.scroll_by(css(".counter"), 0.0, 100.0)
  expect is_on_phone(tab, "#selected-notes, #cell-rack-1, .cabinet")
  tab.click(cell("rack", 2))
  expect are_readable(tab, "rack") and notes_in_rack_b(tab) == "1 2 3 5 7 +3"
  expect tab.count(css("#selected-notes")) == 0
}

test "the list leaves out the notes that its cell hides" {
  tab = open_tab("/")
  for key in ["n", "1", "2", "n", "right", "2", "left"] { tab.press(key) }
  expect tab.texts(css("#selected-notes b")) == ["1"]
  tab.press("3")
  expect tab.count(css("#selected-notes")) == 0
}

// This rack is five wide, and its only clue is pan 4. The widest notes go in first. The screens
// include those on which its slots only just have room for all eleven.
test "any number of notes stays readable and inside its cell, on any screen" {
  set_time_limit(5m)
  tab = phone_tab("banquet-177")
  tab.click("Notes")
  var notes = List<Text>()
  for at, number in [12, 11, 10, 9, 8, 7, 6, 5, 3, 2, 1] {
    note(tab, "rack", "=-098765321"[at..at + 1])
    notes.insert(0, "{number}")
    for (width, height) in [
      (360, 740), (412, 900), (508, 900), (592, 600), (992, 600), (1280, 720),
    ] {
      tab.resize(width, height)
      expect are_readable(tab, "rack")
      if width > 500 or notes.size <= 7 {
        expect notes_in_rack_b(tab) == notes.join(" ")
      } else {
        expect notes_in_rack_b(tab) == "{notes[..5].join(" ")} +{notes.size - 5}"
      }
    }
  }

  tab.resize(360, 740)
  expect is_on_phone(tab, "#selected-notes")
}

test "so do the notes in the log and the order" {
  tab = phone_tab("banquet-3")
  tab.click("Notes")
  for grid in ["log", "order"] {
    note(tab, grid, "1234567890-=")
    expect are_readable(tab, grid)
  }
}

test "a blank cell's mark covers neither its notes nor its letter, on any screen" {
  set_time_limit(2m)
  tab = phone_tab("banquet-177")
  for grid in ["rack", "order"] { note(tab, grid, "n1234567890-=n2") }
  for _ in 0..3 { tab.press("s") }
  for grid in ["rack", "order"] {
    for target in [cell(grid, 1), "Erase"] { tab.click(target) }
  }

  for (width, height) in [(360, 740), (412, 900), (508, 900), (592, 600), (992, 600), (1280, 720)] {
    tab.resize(width, height)
    for grid in ["rack", "order"] {
      mark = tab.bounding_box(css("#cell-{grid}-1 .mark"))
      expect is_inside(mark, tab.bounding_box(cell(grid, 1))) and are_readable(tab, grid)
      others = tab.bounding_boxes(css("#cell-{grid}-1 :is(.letter, .notes > *)"))
      expect others.size > 5 and not others.any(other => other.overlaps(mark))
    }
  }
}

import test_tabs { BrowserTab, css, open_tab }
import ../helpers { fill, is_inside, is_on_phone, phone_tab }

with test_tabs

// The kitchen clips what's in it, so the line and the buttons are measured against the pad too.
fn expect_all_in_view(tab: BrowserTab) {
  expect is_on_phone(tab, ".kitchen, .cell, .cabinet button, #what-broke")
  pad = tab.bounding_box(css(".cabinet"))
  line = tab.bounding_box(css("#what-broke"))
  expect is_inside(line, pad) and not tab.overflows_horizontally(css(".cabinet"))
  expect tab.bounding_boxes(css(".cabinet button"))
    .all(button => is_inside(button, pad) and not button.overlaps(line))
}

test "on a phone, three suppositions are seen with the whole pad, and their marks differ" {
  set_time_limit(2m)
  tab = phone_tab(each("banquet-7", "banquet-3", "dinner-17"))
  for (index, pan) in [(0, 7), (1, 2), (4, 3)] {
    tab.click("Suppose")
    expect_all_in_view(tab)
    fill(tab, "rack", index, pan)
    expect_all_in_view(tab)
  }

  expect tab.texts(css("#what-broke .broken")) == ["The rack is out of order."]
  expect [0, 1, 4].map(index => tab.count(css("#cell-rack-{index} .mark i"))) == [1, 2, 3]
  expect tab.bounding_boxes(css(".mark i")).all(dot => dot.width >= 4.0 and dot.height >= 4.0)
}

// These are the first shifts with each of the 31 shapes that any shift has.
test "Suppose brings it all into view, for every shape of rack" {
  set_time_limit(5m)
  for (level, numbers) in [
    ("breakfast", [1, 3].list()),
    ("lunch", [1, 2, 7, 8, 13, 14, 15].list()),
    ("dinner", [1, 2, 3, 4, 6, 10, 17, 24, 31, 43, 206].list()),
    ("banquet", [1, 2, 3, 5, 6, 7, 41, 114, 146, 246, 3758].list()),
  ] {
    tab = phone_tab("{level}-1")
    for number in numbers {
      tab.visit("/?shift={level}-{number}")
      tab.press("s")
      expect_all_in_view(tab)
    }

    tab.close()
  }
}

test "it does so from the foot of the page too, unless three are open" {
  set_time_limit(2m)
  tab = phone_tab("dinner-17")
  for open in 0..=3 {
    tab.click(css("#replaying"))
    expect not is_on_phone(tab, ".rack")
    for key in if open == 1 { ["h", "s"].list() } else { ["s"].list() } { tab.press(key) }
    if open < 3 { expect_all_in_view(tab) } else { expect not is_on_phone(tab, ".rack") }
  }
}

test "the pad doesn't move as the line comes, and fits a laptop" {
  set_time_limit(2m)
  tab = open_tab("/?shift=banquet-7")
  tab.resize(1280, 720)
  buttons = tab.bounding_boxes(css(".cabinet button"))
  tab.click("Suppose")
  expect tab.bounding_boxes(css(".cabinet button")) == buttons
  line = tab.bounding_box(css("#what-broke"))
  expect line.y + line.height <= 720.0
}

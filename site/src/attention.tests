// The views' own tests have what's in view on a phone during a hint, and after Suppose.
import test_tabs { BrowserTab, becomes_true, css, open_tab }
import ./helpers { fill, is_on_phone, phone_tab }

with test_tabs

// How far the page has scrolled shows in where its top is.
fn top(tab: BrowserTab) -> F64 { tab.bounding_box(css(".page")).y }

test "a hint moves the page at just the widths where it lies along the bottom" {
  set_time_limit(2m)
  for (width, is_one_column) in [(991, true), (992, false)] {
    tab = open_tab("/", browser: "{width}")
    tab.resize(width, 600)
    tab.press("h")
    expect (tab.bounding_box(css("#hint")).width > 900.0) == is_one_column
    expect (top(tab) < 0.0) == is_one_column
  }
}

test "on a phone, the grids come back when a hint goes with its shift, or with another tab's move" {
  set_time_limit(2m)
  for ending in ["Next shift", "typed shift", "other tab"] {
    tab = open_tab("/?shift=banquet-3", browser: ending)
    tab.resize(360, 740)
    tab.press("h")
    tab.scroll_by(css(".counter"), 0.0, 400.0)
    expect not is_on_phone(tab, ".kitchen")
    match ending {
      "typed shift" => {
        tab.type("Shift", "4")
        tab.press("enter")
      }
      "other tab" => fill(open_tab("/?shift=banquet-3", browser: ending), "rack", 0, 1)
      else => tab.click(ending)
    }

    expect becomes_true(2s, () => tab.count(css("#hint")) == 0)
    expect is_on_phone(tab, ".kitchen")
  }
}

test "on a phone, a move with no hint up doesn't scroll, and nor does redoing a Suppose" {
  set_time_limit(2m)
  tab = phone_tab("dinner-17")
  tab.press("s")
  tab.click(css("#replaying"))
  expect not is_on_phone(tab, ".rack")
  for key in ["ctrl+z", "ctrl+shift+z", "1", "d", "ctrl+z", "k"] {
    tab.press(key)
    expect not is_on_phone(tab, ".rack")
  }
}

import test_tabs { BrowserTab, css }

// A grid as it's drawn, with a dot for each blank.
pub fn drawn(tab: BrowserTab, grid: Str) -> Text {
  numbers = List.filled_by(tab.count(css(".cell.in-{grid}")), index => {
    tab.texts(css("#cell-{grid}-{index} svg text")).pop() else "."
  })

  numbers.join(" ")
}

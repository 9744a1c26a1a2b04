import test_tabs { css, open_tab }
import ./helpers { drawn }

with test_tabs

test "the first screen shows the clues of the first breakfast" {
  tab = open_tab("/")
  expect drawn(tab, "rack") == ". . . 4 ."
  expect drawn(tab, "log") == ". . 3 4 ."
  expect drawn(tab, "order") == ". . . . 3"
  expect tab.texts(css(".log .shelf")) == ["A B", "C 3 D 4", "E"]
  expect tab.is_visible("Rack slot D: pan 4, a clue") and tab.is_visible("Log slot A: blank")
}

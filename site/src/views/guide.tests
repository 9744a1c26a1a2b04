import test_tabs { BrowserTab, css, open_tab, wait }
import ../helpers { drawn, is_on_phone, phone_tab, spots }

with test_tabs

fn guide_tab() -> BrowserTab {
  tab = open_tab("/")
  tab.click("Turn the sound off")
  tab.click("How to play")
  tab
}

test "practice pans that are picked in a rush are each put away" {
  tab = guide_tab()
  for pan in [2, 4, 3, 1] { tab.click("Wash pan {pan}") }
  expect tab.is_disabled("Wash pan 3")
  wait(30s)

  // The rack is 1 3 / 2 / 4.
  expect spots(tab) == ["0,0", "0,1", "1,0", "0,2"]
  expect tab.texts(css("dialog .log .shelf")) == ["1 2", "3", "4", ""]
}

test "another pan can be washed in the middle of a rewind" {
  tab = guide_tab()
  for pan in [3, 2, 1] { tab.click("Wash pan {pan}") }
  wait(30s)
  tab.click("Rewind")
  tab.click("Rewind")
  tab.click("Wash pan 4")
  wait(30s)
  expect spots(tab) == ["-", "-", "0,0", "1,0"] and tab.is_enabled("Wash pan 2")
  for _ in 0..2 { tab.click("Rewind") }
  wait(30s)
  expect spots(tab).all(spot => spot == "-") and tab.is_disabled("Rewind")
}

test "keys in the guide don't reach the puzzle, and Escape closes it" {
  tab = guide_tab()

  // This disables the button that has the focus, so the key goes to the page as a whole.
  tab.click("Wash pan 2")
  tab.press("1")
  tab.click("Tricks")
  expect tab.is_visible("largest smaller pan")
  tab.click("Keys")
  expect tab.is_visible("Hint, and again for more")
  expect tab.has_text(css("dialog .lead"), "Press 0 for 10, - for 11 and = for 12.")
  tab.press("escape")
  expect tab.count(css("dialog")) == 0 and drawn(tab, "rack") == ". . . 4 ."
  tab.click("Try it on a practice rack")
  expect tab.is_visible("Pick a pan to wash. Try a large one, and then a smaller one.")
}

test "the guide explains a grid's last number" {
  tab = guide_tab()
  tab.click("The puzzle")
  expect tab.has_text(css("dialog dd:last-child"), "the page writes the missing number")
}

test "the guide explains supposing and its keys, and a phone has room for every topic" {
  set_time_limit(2m)
  tab = phone_tab("lunch-3")
  for button in ["How to play", "Supposing"] { tab.click(button) }
  expect tab.texts(css("dialog dt"))[..3] == ["Suppose S", "Drop D", "Keep K"]
  expect tab.count(css("dialog .mark")) == 3 and is_on_phone(tab, "[role=tab]")
  expect not tab.overflows_horizontally(css("[role=tablist]"))
  tab.click("Keys")
  expect tab.is_visible("Drop the innermost supposition")
}

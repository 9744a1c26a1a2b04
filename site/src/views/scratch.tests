import test_tabs { BrowserTab, css, open_tab }
import ../helpers { cell, fill }

with test_tabs

// The first breakfast is washed as 2 5 1 4 3, and leaves the rack 1 3 / 2 4 / 5.

fn sketched(tab: BrowserTab, id: Str) -> Text { tab.name_of(css("#{id} svg")) }

// The ring's center, from which its slot can be told.
fn ring(tab: BrowserTab, id: Str) -> (Text?, Text?) {
  (tab.attribute(css("#{id} .ring"), "cx"), tab.attribute(css("#{id} .ring"), "cy"))
}

test "the rewinding rack goes back a minute when the player has explained it" {
  tab = open_tab("/")
  expect sketched(tab, "rewinding") == "After minute 5: A B / C 4 / E"
  expect tab.has_text(css("#rewinding"), "Write 5 in the log") and tab.count(css(".ring")) == 0
  fill(tab, "log", 4, 5)
  fill(tab, "rack", 4, 5)
  expect ring(tab, "rewinding") == (some("56"), some("304"))
  fill(tab, "rack", 1, 3)
  expect sketched(tab, "rewinding") == "After minute 4: A 4 / C 5"
  expect ring(tab, "rewinding") == (some("152"), some("192"))

  // Finding that minute's pan is left to the player.
  expect tab.count(css(".arrow")) == 0 and tab.count(css(".link-found")) == 0
}

test "a minute whose pan has no size yet is listed by its slot" {
  tab = open_tab("/")
  for (grid, index, number) in [("log", 4, 5), ("rack", 4, 5), ("rack", 1, 3), ("order", 3, 4)] {
    fill(tab, grid, index, number)
  }

  expect tab.texts(css(".link-found")) == ["Minute 3 washed the pan in rack slot A."]
  expect sketched(tab, "rewinding") == "After minute 2: C 5"
}

test "the rewinding rack says when it disagrees with the order" {
  tab = open_tab("/")
  for (grid, index, number) in [("log", 4, 5), ("rack", 4, 5), ("rack", 1, 2)] {
    fill(tab, grid, index, number)
  }

  expect tab.has_text(css("#rewinding"), "one of your entries is wrong")
}

test "the replaying rack follows the order up to its first blank, or its first clash" {
  tab = open_tab("/")
  for (index, pan) in [(0, 2), (1, 5), (3, 4)] { fill(tab, "order", index, pan) }
  for target in [cell("order", 2), "Erase"] { tab.click(target) }
  expect sketched(tab, "replaying") == "After minute 2: 2 5"
  expect tab.has_text(css("#replaying"), "It filled the ringed slot.")
  for (index, pan) in [(0, 5), (1, 2), (2, 1)] { fill(tab, "order", index, pan) }
  expect sketched(tab, "replaying") == "After minute 2: 2 / 5"
  expect tab.has_text(css("#replaying"), "one of your entries is wrong")
}

// In the first banquet, slots D and G have blanks below them, which can only have filled later.
test "the rewinding rack says when a minute can't have filled its slot" {
  tab = open_tab("/?shift=banquet-1")
  for index in [3, 6] {
    fill(tab, "log", index, 12)
    expect tab.texts(css("#rewinding .scratch p"))
      == ["After minute 12. It can’t have filled the ringed slot, so one of your entries is wrong."]
  }
}

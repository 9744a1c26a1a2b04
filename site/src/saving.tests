import random
import test_tabs { BrowserTab, open_tab, wait }
import ./helpers { all_drawn, cell, drawn, fill, marks, solve_breakfast }

with test_tabs

const key = "dishwashers-rack"

// What an earlier version saved for Lunch 3, first with one entry and then with two.
const first_save =
  `{"sheets":{"lunch-3":{"entries":[{"cell":{"grid":"rack","index":0},"number":1}]}}}`

const second_save = `{"sheets":{"lunch-3":{"entries":[{"cell":{"grid":"rack","index":0},"number":1},{"cell":{"grid":"log","index":0},"number":1}]}}}`

// After a crash, or while it's busy loading, a tab sees the browser's texts as they were a while
// ago. The latest ones then turn up, unless the tab has written over them.
fn with_stale_text(tab: BrowserTab, stale: Text?, steps: fn()) {
  latest = tab.stored(:unsent, key)
  tab.store(:unsent, key, stale, is_heard: false)
  steps()
  if tab.stored(:unsent, key) == stale { tab.store(:unsent, key, latest) }
  wait(1s)
}

fn shown(tab: BrowserTab) -> Text { "{all_drawn(tab)} / {marks(tab)}" }

// Each of these shifts has a blank at minute 1, which can take pan 2 or pan 5.
const shifts = ["lunch-1", "lunch-3", "dinner-1"]

test "opening or playing a shift costs no work, tick or Undo, however stale the tab's storage is" {
  set_time_limit(5m)
  var rng = random.new(1)
  solver = open_tab("/")
  solver.store(:unsent, key, second_save)
  solve_breakfast(solver)
  solver.click("Next shift")
  var texts: List<Text?> = [none, some(first_save)]
  tabs = shifts.map(shift => open_tab("/?shift={shift}"))
  for _ in 0..30 {
    // Each shift gets a move, so that it has something new to lose.
    var undone = List<Text>()
    for tab in tabs {
      texts.push(tab.stored(:unsent, key))
      if rng.chance(0.3) { tab.press(["s", "k", "d"][rng.below(3)]) }
      undone.push(shown(tab))
      fill(tab, "order", 0, if drawn(tab, "order").starts_with("2") { 5 } else { 2 })
    }

    before = tabs.map(tab => shown(tab))
    (opened, plays) = (rng.below(shifts.size), rng.chance(0.5))
    with_stale_text(solver, texts[rng.below(if rng.chance(0.5) { 2 } else { texts.size })], () => {
      late = open_tab("/?shift={shifts[opened]}")
      if plays {
        late.click(cell("order", 2))
        for pressed in ["n", "2"] { late.press(pressed) }
      }

      late.close()
    })

    // A note shows in neither the numbers nor the marks, so no shift may look any different.
    for at, tab in tabs {
      expect shown(tab) == before[at]
      if plays and at == opened { continue }
      tab.click("Undo")
      expect shown(tab) == undone[at]
      tab.click("Redo")
    }

    fresh = open_tab("/?shift={shifts[rng.below(shifts.size)]}")
    expect before.has(shown(fresh)) and fresh.is_visible("Breakfast, 5 pans, 1 solved")
    fresh.close()
  }
}

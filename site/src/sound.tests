import test_tabs { open_tab, wait }
import ./helpers { solve_breakfast }

type Ear { heard: List<Event> = [] }

Ear is Speaker {
  fn sound(edit self, event: Event) { @heard.push(event) }
}

test "each beat of a replay makes a noise, until the sound is turned off for good"
    with test_tabs, Speaker = Ear {} {
  tab = open_tab("/")
  solve_breakfast(tab)
  wait(20s)

  // The order 2 5 1 4 3 has five washes, five landings and four bumps.
  expect Speaker.heard.size == 14 and Speaker.heard.count(event => event is :bumps(_, _, _)) == 4
  tab.click("Turn the sound off")
  tab.reload()
  tab.click("Replay the shift")
  wait(20s)
  expect Speaker.heard.size == 14 and tab.is_visible("Turn the sound on")
}

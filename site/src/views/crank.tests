import test_tabs { BrowserTab, css }
import ../music/synthesizer { Speaker }
import ../page_helpers { Earplugs, open_game, pots, wait_for_your_turn }

with test_tabs, Speaker = Earplugs {}

const handle = css(".handle")

fn take_hold(tab: BrowserTab) {
  tab.point_at(handle, 60.0, 0.0)
  tab.pointer_down()
}

// This goes a little over one full turn, clockwise.
fn circle(tab: BrowserTab) {
  for (x, y) in [(0.0, 60.0), (-60.0, 0.0), (0.0, -60.0), (60.0, 10.0)] {
    tab.point_at(handle, x, y)
  }
}

test "a full turn by hand plays two notes, and only while the crank is held" {
  tab = open_game()
  tab.click("Arm note 25")
  take_hold(tab)
  circle(tab)
  expect pots(tab) == "0 0 3"
  tab.pointer_up()
  circle(tab)
  expect pots(tab) == "0 0 3"
}

test "the crank won't turn before a card is armed" {
  tab = open_game()
  take_hold(tab)
  circle(tab)
  expect pots(tab) == "0 0 0" and tab.count(css(".held")) == 0
}

test "a hand left on the crank doesn't play into your next turn" {
  tab = open_game()
  tab.click("Arm note 25")
  take_hold(tab)
  circle(tab)
  tab.press_in("Stop", "enter")
  wait_for_your_turn(tab)
  before = pots(tab)
  circle(tab)
  expect pots(tab) == before
}

test "a page that's left with the crank in hand has let go when you come back" {
  tab = open_game()
  tab.click("Arm note 25")
  take_hold(tab)
  expect tab.count(css(".held")) == 1
  tab.fire_event(css("main"), "pageshow")
  circle(tab)
  expect pots(tab) == "0 0 0" and tab.count(css(".held")) == 0
}

test "a finger winds the crank, and an interrupted touch lets go" {
  tab = open_game()
  tab.click("Arm note 25")
  tab.finger_down(handle, 60.0, 0.0)
  for (x, y) in [(0.0, 60.0), (-60.0, 0.0), (0.0, -60.0)] { tab.finger_move(handle, x, y) }
  expect pots(tab) == "0 0 1" and tab.count(css(".held")) == 1
  tab.cancel_touch()
  expect pots(tab) == "0 0 1" and tab.count(css(".held")) == 0
}

test "with two fingers on the crank, only the later one winds it" {
  tab = open_game()
  tab.click("Arm note 25")
  tab.finger_down(handle, 0.0, -60.0, finger: 1)
  tab.finger_down(handle, 60.0, 0.0, finger: 2)
  for (x, y) in [(60.0, -10.0), (0.0, 60.0), (-60.0, 0.0), (0.0, -60.0)] {
    tab.finger_move(handle, x, y, finger: 1)
  }

  expect pots(tab) == "0 0 0"
}

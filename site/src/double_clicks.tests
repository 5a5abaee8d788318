// The first half of a double click changes what's on the page, and the second lands on whatever is
// there by then.
import random
import test_tabs { BrowserTab, css, role, wait }
import ./music/synthesizer { Speaker }
import ./page_helpers { Earplugs, armed, notes_played, open_game, press_all, wait_for_your_turn }

with test_tabs, Speaker = Earplugs {}

test "after a double click on a card, Enter and Space crank" {
  set_time_limit(120s)
  (width, height) = each((1280, 800), (360, 640), (844, 390))
  note = each("12", "19", "25")
  tab = open_game()
  tab.resize(width, height)
  wait(1s)

  // Measuring moves the test to Chromium, where a click lands on whatever is at its point.
  expect tab.bounding_box("Arm note {note}").height > 0.0
  tab.double_click("Arm note {note}")
  expect armed(tab) == note and notes_played(tab) == 0 and tab.is_focused("Crank")
  for i, key in ["enter", "space"] {
    tab.press(key)
    expect notes_played(tab) == i + 1
  }
}

// Each control that goes when it's pressed, and leaves you to crank.
table Control | selector: Str {
  card        | ".trigger-card"
  switch      | ".switches button"
  call        | ".call"
  close_rules | ".help header button"
}

fn open_with(control: Control, width: Int, height: Int) -> BrowserTab {
  tab = open_game(seed: 7)
  tab.set_frame_rate(4)
  tab.resize(width, height)
  if control != :card { tab.press("3") }
  if control == :close_rules { tab.press("?") }
  if control == :call {
    press_all(tab, "c c c s")
    wait_for_your_turn(tab)
  }

  wait(1s)
  tab
}

// The point is measured from the window's corner.
fn expect_crank_after_double_press(tab: BrowserTab, x: F64, y: F64, by_finger: Bool) {
  before = notes_played(tab)
  front = css(if tab.is_visible(css(".help")) { ".help" } else { "main" })
  corner = tab.bounding_box(front)
  if by_finger {
    tab.finger_down(front, x - corner.x, y - corner.y)
    tab.finger_up()
    tab.finger_down(css("main"), x, y)
    tab.finger_up()
  } else {
    tab.point_at(front, x - corner.x, y - corner.y)
    tab.double_click(front)
  }

  expect tab.is_focused("Crank") and notes_played(tab) == before
  tab.press("enter")
  expect notes_played(tab) == before + 1
}

test "a double tap leaves Crank the focus, even if the browser takes it for two single taps" {
  control = each(Control.card, :call, :close_rules)
  tab = open_with(control, 789, 684)
  box = tab.bounding_box(css("{control.selector}:last-child"))
  expect_crank_after_double_press(tab, box.x + box.width / 2.0, box.y + box.height / 2.0, true)
}

test "wherever a double click or tap lands, Crank has the focus afterward, and no note is played" {
  set_time_limit(120s)
  var rng = random.new(each(0..48))
  control = Control.all[rng.below(Control.all.size)]
  tab = open_with(control, rng.between(360, 1400), rng.between(640, 1000))
  boxes = tab.bounding_boxes(css(control.selector))
  box = boxes[rng.below(boxes.size)]

  // The point keeps clear of the rounded corners.
  x = box.x + box.width * (0.15 + 0.7 * rng.float())
  y = box.y + box.height * (0.15 + 0.7 * rng.float())
  expect_crank_after_double_press(tab, x, y, rng.chance(0.5))
}

test "a click still gives the focus to Mute, to How to play and to Crank" {
  tab = open_game()
  tab.press("1")
  tab.click("Mute")
  expect tab.is_focused("Mute")
  tab.click(role(:button, "How to play"))
  tab.press("escape")
  expect tab.is_focused(role(:button, "How to play"))
  tab.click("Crank")
  expect tab.is_focused("Crank")
}

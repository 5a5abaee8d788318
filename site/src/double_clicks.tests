// The first half of a double click changes what's on the page, and the second lands on whatever is
// there by then.
import random
import test_tabs { BrowserTab, css, wait }
import ./music/synthesizer { Speaker }
import ./page_helpers { Earplugs, notes_played, open_at_his_gasp, open_game }

with test_tabs, Speaker = Earplugs {}

fn armed(tab: BrowserTab) -> Text { tab.texts(css(".slot:has(.armed) .place")).join(" ") }

test "after a double click on a card, Enter and Space crank" {
  set_time_limit(120s)
  (width, height) = each((1280, 800), (360, 640), (844, 390))
  note = each("12", "19", "25")
  tab = open_game()
  tab.resize(width, height)
  wait(1s)

  // Measuring moves the test to Chromium, where a click lands on whatever is at its point.
  expect tab.bounding_box("Arm note {note}").height > 0.0
  tab.double_click("Arm note {note}")
  expect armed(tab) == note and notes_played(tab) == 0 and tab.is_focused("Crank")
  for i, key in ["enter", "space"] {
    tab.press(key)
    expect notes_played(tab) == i + 1
  }
}

// Each control that goes when it's pressed, and leaves you to crank.
type Control = card | switch | call | close_rules

fn open_with(control: Control) -> (BrowserTab, Text) {
  tab = if control == :call { open_at_his_gasp(7, 24) } else { open_game() }
  if control is :switch | :close_rules { tab.press("1") }
  if control == :close_rules { tab.press("?") }
  selector = match control {
    :card => ".trigger-card"
    :switch => ".switches button"
    :call => ".call"
    :close_rules => ".help header button"
  }

  (tab, css(selector))
}

test "wherever a double click or tap lands, Crank has the focus afterward, and no note is played" (
  choices: u32,
) {
  set_time_limit(120s)
  var rng = random.new(choices)
  (tab, target) = open_with(Control.all[rng.below(Control.all.size)])
  tab.resize(rng.between(360, 1400), rng.between(640, 1000))
  tab.set_frame_rate(4)
  wait(1s)
  boxes = tab.bounding_boxes(target)
  box = boxes[rng.below(boxes.size)]

  // The point keeps clear of the rounded corners.
  x = box.x + box.width * (0.15 + 0.7 * rng.float())
  y = box.y + box.height * (0.15 + 0.7 * rng.float())
  before = notes_played(tab)
  screen = css(if tab.is_visible(css(".help")) { ".help" } else { "main" })
  origin = tab.bounding_box(screen)
  if rng.chance(0.5) {
    tab.point_at(screen, x - origin.x, y - origin.y)
    tab.double_click(screen)
  } else {
    tab.finger_down(screen, x - origin.x, y - origin.y)
    tab.finger_up()
    tab.finger_down(css("main"), x, y)
    tab.finger_up()
  }

  expect tab.is_focused("Crank") and notes_played(tab) == before
  tab.press("enter")
  expect notes_played(tab) == before + 1
}

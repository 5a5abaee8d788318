// Where the focus is, and what a double click or a hurried press does. The first press changes
// what's on the page, and the second lands on whatever is there by then.
import random
import test_tabs { BrowserTab, css, open_tab, role, wait }
import ./music/cues { Cue }
import ./music/synthesizer { Speaker }
import ./page_helpers {
  Earplugs, armed, heard, notes_played, offered, open_at_his_gasp, open_game, play_early_card,
  play_to_the_last_pop, press_all, wait_for_your_turn,
}

with test_tabs, Speaker = Earplugs {}

test "a double click on a card arms it and switches nothing, and then Enter and Space crank" {
  set_time_limit(120s)
  (width, height) = each((1280, 800), (360, 640), (844, 390))
  note = each("12", "19", "25")
  tab = open_game()
  tab.resize(width, height)
  wait(1s)

  // Measuring moves the test to Chromium, where a click lands on whatever is at its point.
  expect tab.bounding_box("Arm note {note}").height > 0.0
  tab.double_click("Arm note {note}")
  expect armed(tab) == note and notes_played(tab) == 0 and tab.is_focused("Crank")
  expect heard() == [Cue.latch]
  for i, key in ["enter", "space"] {
    tab.press(key)
    expect notes_played(tab) == i + 1
  }
}

test "a double click on the offer switches once, and leaves the focus on Crank" {
  (note, left) = each(("19", "12 25"), ("25", "12 19"))
  tab = open_game()
  tab.click("Arm note 12")
  tab.double_click("Switch to note {note}")
  expect armed(tab) == note and offered(tab) == left and heard().size == 2
  expect tab.is_focused("Crank")
}

// Each control that goes when it's pressed, and leaves you to crank.
table Control | selector: Str {
  card        | ".trigger-card"
  switch      | ".switches button"
  call        | ".call"
  close_rules | ".help header button"
}

fn open_with(control: Control, width: Int, height: Int) -> BrowserTab {
  tab = open_game(seed: 7)
  tab.set_frame_rate(4)
  tab.resize(width, height)
  if control != :card { tab.press("3") }
  if control == :close_rules { tab.press("?") }
  if control == :call {
    press_all(tab, "c c c s")
    wait_for_your_turn(tab)
  }

  wait(1s)
  tab
}

// The point is measured from the window's corner.
fn expect_crank_after_double_press(tab: BrowserTab, x: F64, y: F64, by_finger: Bool) {
  before = notes_played(tab)
  front = css(if tab.is_visible(css(".help")) { ".help" } else { "main" })
  corner = tab.bounding_box(front)
  if by_finger {
    tab.finger_down(front, x - corner.x, y - corner.y)
    tab.finger_up()
    tab.finger_down(css("main"), x, y)
    tab.finger_up()
  } else {
    tab.point_at(front, x - corner.x, y - corner.y)
    tab.double_click(front)
  }

  expect tab.is_focused("Crank") and notes_played(tab) == before
  tab.press("enter")
  expect notes_played(tab) == before + 1
}

test "a double tap leaves Crank the focus, even if the browser takes it for two single taps" {
  control = each(Control.card, :call, :close_rules)
  tab = open_with(control, 789, 684)
  box = tab.bounding_box(css("{control.selector}:last-child"))
  expect_crank_after_double_press(tab, box.x + box.width / 2.0, box.y + box.height / 2.0, true)
}

test "wherever a double click or tap lands, Crank has the focus afterward, and no note is played" {
  set_time_limit(120s)
  var rng = random.new(each(0..48))
  control = Control.all[rng.below(Control.all.size)]
  tab = open_with(control, rng.between(360, 1400), rng.between(640, 1000))
  boxes = tab.bounding_boxes(css(control.selector))
  box = boxes[rng.below(boxes.size)]

  // The point keeps clear of the rounded corners.
  x = box.x + box.width * (0.15 + 0.7 * rng.float())
  y = box.y + box.height * (0.15 + 0.7 * rng.float())
  expect_crank_after_double_press(tab, x, y, rng.chance(0.5))
}

test "a click still gives the focus to Mute, to How to play and to Crank" {
  tab = open_game()
  tab.press("1")
  tab.click("Mute")
  expect tab.is_focused("Mute")
  tab.click(role(:button, "How to play"))
  tab.press("escape")
  expect tab.is_focused(role(:button, "How to play"))
  tab.click("Crank")
  expect tab.is_focused("Crank")
}

test "a switch or a call brings the focus back to Crank, and a note leaves it where it is" {
  tab = open_game(seed: 7)
  tab.press("1")
  tab.press_in("Mute", "3")
  expect tab.is_focused("Crank")
  tab.press_in("Mute", "c")
  expect notes_played(tab) == 1 and tab.is_focused("Mute")
  press_all(tab, "c c s")
  wait_for_your_turn(tab)
  expect tab.is_focused("Crank")

  (target, key) = each(("Mute", "b"), ("Call the bluff", "enter"))
  tab.press_in(target, key)
  expect tab.count(css(".called")) == 4 and tab.is_focused("Crank")
  tab.focus("Mute")
  press_all(tab, "c c c c")
  expect notes_played(tab) == 18 and tab.is_focused("Mute")
}

test "the focus comes back to Crank after a rival's call" {
  tab = open_game(seed: 41)
  press_all(tab, "3 c c c g")
  expect tab.count(css(".called")) == 4
  wait_for_your_turn(tab)
  expect tab.is_focused("Crank")
}

test "a tap switches, and so does Enter on the offer, after which Enter cranks" {
  tab = open_game()
  tab.click("Arm note 12")
  tab.tap("Switch to note 25")
  expect armed(tab) == "25" and tab.is_focused("Crank")
  wait(1s)
  tab.focus("Switch to note 19")
  press_all(tab, "enter enter")
  expect armed(tab) == "19" and notes_played(tab) == 1
}

test "hurried presses after arming crank, and never switch" {
  key = each("enter", "space")
  tab = open_game()
  tab.focus("Arm note 19")
  for _ in 0..4 { tab.press(key) }
  expect armed(tab) == "19" and notes_played(tab) == 3
}

test "hurried presses crank and never call, and the offer goes with your first note" {
  tab = open_at_his_gasp(7, 24)
  expect tab.is_focused("Crank")
  tab.press(each("enter", "space"))
  tab.press("b")
  expect notes_played(tab) == 15 and tab.count(css(".call")) == 0 and tab.is_enabled("Stop")
}

test "hurried presses neither skip the recap nor arm a card" {
  tab = open_game()
  tab.click("Arm note 12")
  for _ in 0..15 { tab.press("enter") }
  wait(3s)
  expect tab.is_visible("Round 1 of 6") and tab.is_focused("Next round")
  tab.double_click("Next round")
  expect tab.is_visible("Round 2 of 6") and tab.count(css(".trigger-card")) == 3
}

test "a second Enter on See who won doesn't throw the score sheet away" {
  set_time_limit(120s)
  tab = open_game()
  play_to_the_last_pop(tab)
  tab.press("enter")
  wait(100ms)
  tab.press("enter")
  expect tab.is_visible(role(:heading, "You win!"))
}

fn press_in_a_burst(tab: BrowserTab, key: Str, gap: Duration) {
  for _ in 0..4 {
    tab.press(key)
    wait(gap)
  }
}

test "on every screen of a game, a burst of presses moves on by just one" {
  set_time_limit(120s)
  (key, gap) = each(("enter", 20ms), ("space", 300ms))
  tab = open_tab("/?seed=3")
  for round in 1..=6 {
    press_in_a_burst(tab, key, gap)
    expect tab.is_visible("Round {round} of 6") and tab.count(css(".trigger-card")) == 3
    play_early_card(tab)
  }

  press_in_a_burst(tab, key, gap)
  expect tab.is_visible(role(:dialog, "Final scores"))

  // The keyboard can still go on from there.
  for _ in 0..5 {
    if not tab.is_focused("Play again") { tab.press("tab") }
  }

  press_in_a_burst(tab, key, gap)
  expect tab.is_visible("Round 1 of 6") and tab.count(css(".trigger-card")) == 3
}

import test_tabs { BrowserTab, css, wait }
import ../music/synthesizer { Speaker }
import ../page_helpers { Earplugs, crank, open_game, wait_for_your_turn }

with test_tabs, Speaker = Earplugs {}

fn your_record(tab: BrowserTab) -> List<Text> {
  tab.texts(css(".plate.seat-you .habits li")) + tab.texts(css(".credibility b"))
}

test "a bluff costs you belief once its notes have been played" {
  tab = open_game()
  tab.click("Arm note 25")
  crank(tab, 1)
  tab.click("Gasp")
  expect your_record(tab) == ["Gasps untested", "Stops untested", "67%"]
  wait_for_your_turn(tab)

  // Belief starts as 2 true gasps in 3, and is now 2 in 4.
  expect your_record(tab) == ["Gasps 0/1 true", "Stops untested", "50%"]

  // Marzipan's calm stop has come to nothing too.
  expect tab.texts(css(".plate.seat-left .habits li")) == ["Gasps untested", "Stops 0/1 true"]
}

test "a true gasp earns belief at the pop" {
  tab = open_game()
  tab.click("Arm note 12")
  crank(tab, 11)
  tab.click("Gasp")
  expect your_record(tab)[0] == "Gasps untested"
  wait(5s)

  // It's now 3 in 4.
  expect your_record(tab) == ["Gasps 1/1 true", "Stops untested", "75%"]
  expect tab.texts(css(".plate.seat-left .habits li")) == ["Gasps untested", "Stops untested"]
}

test "after three bluffs, you're told that your gasps are no longer believed" {
  tab = open_game(seed: 31)
  tab.click("Arm note 29")
  for _ in 0..3 {
    expect tab.is_visible("A gasp will rattle them.")
    crank(tab, 1)
    tab.click("Gasp")
    wait(20s)
  }

  // Belief is now 2 in 6.
  expect your_record(tab) == ["Gasps 0/3 true", "Stops untested", "33%"]
  expect tab.is_visible("You’ve cried wolf too often.")
}

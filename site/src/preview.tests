import test_tabs { css, wait }
import ./music/synthesizer { Speaker }
import ./page_helpers { Earplugs, crank, heard, notes_with, open_game, pots }

with test_tabs, Speaker = Earplugs {}

test "the preview plays all 32 notes, and earns nothing" {
  tab = open_game()
  tab.click("Hear the tune")
  expect notes_with(tab, ".ringing") == "1"
  wait(20s)
  expect heard().size == 32 and pots(tab) == "0 0 0"
  expect tab.is_visible("Hear the tune") and tab.count(css(".ringing")) == 0
}

test "the preview ends when it's hushed or a card is armed, and doesn't come back" {
  tab = open_game()
  tab.click("Hear the tune")
  tab.click("Hush")
  wait(5s)
  expect heard().size == 1
  tab.click("Hear the tune")
  tab.click("Arm note 12")
  wait(5s)
  expect heard().size == 3
  crank(tab, 12)
  wait(3s)
  tab.click("Next round")
  expect tab.is_visible("Hear the tune") and tab.count(css(".ringing")) == 0
}

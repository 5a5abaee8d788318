import test_tabs { css, wait }
import ../music/synthesizer { Speaker }
import ../page_helpers { Earplugs, crank, open_game }

with test_tabs, Speaker = Earplugs {}

test "the rivals react to your gasp, and to the pop" {
  tab = open_game()
  tab.click("Arm note 25")
  crank(tab, 16)
  expect tab.count(css(".remark")) == 0
  tab.click("Gasp")
  expect tab.texts(css(".remark")) == ["I don’t like this one bit."]
  wait(5s)
  expect tab.texts(css(".remark")) == ["I knew it, I knew it!", "And… curtain."]
  expect tab.count(css(".seat-left .portrait.popped")) == 1
}

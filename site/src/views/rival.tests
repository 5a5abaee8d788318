import test_tabs { becomes_true, css, wait }
import ../music/synthesizer { Speaker }
import ../page_helpers { Earplugs, crank, open_game, wait_for_your_turn }

with test_tabs, Speaker = Earplugs {}

test "the rivals react to your gasp, and to the pop" {
  tab = open_game()
  tab.click("Arm note 25")
  crank(tab, 16)
  expect tab.count(css(".remark")) == 0
  tab.click("Gasp")
  expect tab.texts(css(".remark")) == ["I don’t like this one bit."]
  wait(5s)
  expect tab.texts(css(".remark")) == ["I knew it, I knew it!", "And… curtain."]
  expect tab.count(css(".seat-left .portrait.popped")) == 1
}

test "a rival who was scared into a short turn doesn't scoff before it's over" {
  tab = open_game(seed: 78)
  tab.click("Arm note 28")
  for _ in 0..4 {
    wait_for_your_turn(tab)
    crank(tab, 1)
    tab.click("Gasp")
  }

  // Marzipan plays one note where she'd have dared two, and that note shows up your third gasp.
  expect tab.texts(css(".credibility b")) == ["40%"]
  expect becomes_true(5s, () => tab.count(css(".played")) == 22)
  expect tab.texts(css(".credibility b")) == ["33%"] and tab.is_visible("Marzipan has the crank.")
  expect tab.count(css(".seat-left .portrait.scared")) == 1
}

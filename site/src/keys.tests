import test_tabs { css, open_tab, role, wait }
import ./music/synthesizer { Speaker }
import ./page_helpers { Earplugs, armed, heard, open_game, pots, press_all }

with test_tabs, Speaker = Earplugs {}

test "a turn can be played by keys alone" {
  (key, said) = each(("s", "stop"), ("g", "gasp"))
  tab = open_game()
  press_all(tab, "2 c space c {key}")
  expect tab.name_of(css(".slot:has(.armed)")) == "Note 19, armed by you, 100% risk"
  expect tab.name_of(css("#note-3")) == "Note 3, played by you, {said}"
}

test "keys can't move a trigger, pass without playing or crank out of turn" {
  tab = open_game()
  press_all(tab, "c s 3 s g")
  expect armed(tab) == "25"
  expect tab.is_visible("Your turn: play at least one note.")
  press_all(tab, "c 1 s 2 c c")
  expect armed(tab) == "25"
  expect pots(tab) == "0 0 1"

  // Nor can they cut a rival's turn short.
  wait(1200ms)
  press_all(tab, "s g c")
  expect pots(tab) == "1 0 1" and tab.is_visible("Marzipan has the crank.")
}

test "a held key plays only one note" {
  key = each("c", "enter")
  tab = open_game()
  tab.press("3")
  tab.key_down(key)
  for _ in 0..5 { tab.key_repeat(key) }
  tab.key_up(key)
  expect pots(tab) == "0 0 1"
}

test "nothing is armed from the title screen" {
  tab = open_tab("/")
  press_all(tab, "1 c")
  tab.click("Start the game")
  expect tab.count(css(".trigger-card")) == 3
}

test "M mutes the game, and unmutes it" {
  tab = open_game()
  press_all(tab, "m 3 c c")
  expect heard().is_empty()
  press_all(tab, "m c")
  expect heard().size == 1
}

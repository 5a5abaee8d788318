import test_tabs { css, role, wait }
import ./page_helpers { Earplugs, crank, open_game, pots, scores, wait_for_your_turn }

with test_tabs, Speaker = Earplugs {}

test "you're dealt three cards, and can't crank until one is armed" {
  tab = open_game()
  expect tab.texts(css(".trigger-card"))
    == ["Note 12 Quick trap, no bonus", "Note 19 +15 if you survive", "Note 25 +25 if you survive"]
  expect not tab.is_visible(role(:button, "Crank"))
  tab.click("Arm note 19")
  expect tab.is_focused("Crank") and tab.count(css(".trigger-card")) == 0
}

test "a turn has at least one note, and each pays more than the last" {
  tab = open_game()
  tab.click("Arm note 25")
  expect tab.is_disabled("Stop") and tab.is_disabled("Gasp")
  crank(tab, 3)
  expect pots(tab) == "0 0 6" and tab.is_visible("Note 4 pays 4 · 0% risk")
  expect tab.is_enabled("Stop") and tab.is_enabled("Gasp")
}

test "the rivals take their turns, and the crank comes back at double stakes" {
  tab = open_game()
  tab.click("Arm note 25")
  crank(tab, 3)
  tab.click("Stop")
  expect tab.is_visible("Marzipan has the crank.")
  expect ["Crank", "Stop", "Gasp"].all(move => tab.is_disabled(move))
  wait_for_your_turn(tab)

  // Each of them plays five notes.
  expect pots(tab) == "15 15 6" and tab.has_text("Crank", "Note 14 pays 2 ·")
  expect tab.is_visible("Baron Fox stopped after 5 notes. Your turn: play at least one note.")
  expect tab.is_focused("Crank") and tab.is_disabled("Stop")
}

test "you're told when the rival before you gasped" {
  tab = open_game(seed: 7)
  tab.click("Arm note 24")
  crank(tab, 1)
  tab.click("Gasp")
  wait_for_your_turn(tab)
  expect tab.is_visible("Baron Fox gasped after 6 notes. Your turn: crank, or call the bluff.")
}

test "playing a rival's trigger loses your round, and the others bank their bonuses" {
  tab = open_game()
  tab.click("Arm note 25")
  crank(tab, 16)
  expect pots(tab) == "0 0 136" and scores(tab) == "0 0 0"
  crank(tab, 1)
  wait(3s)
  expect pots(tab) == "25 15 0" and scores(tab) == "25 15 0"
  tab.click("Next round")
  expect tab.is_visible("Round 2 of 6") and pots(tab) == "0 0 0" and scores(tab) == "25 15 0"
  expect tab.has_text(role(:status), "Marzipan goes first.")
}

test "you're warned before your own trigger, and the next player has to play it" {
  tab = open_game()
  tab.click("Arm note 12")
  crank(tab, 10)
  expect tab.count(css("button.dire")) == 0
  crank(tab, 1)
  expect tab.is_visible("Your own trigger is next. Stop now!")
    and tab.count(css("button.dire")) == 1
  tab.click("Stop")
  wait(5s)
  expect scores(tab) == "0 15 66"
}

test "Jack springs out on the armed note, and goes back in for the next round" {
  tab = open_game()
  tab.click("Arm note 25")
  crank(tab, 16)
  expect tab.is_visible(role(:img, "The box is shut")) and tab.count(css(".jack")) == 0
  crank(tab, 1)
  expect tab.is_visible(role(:img, "Jack has sprung from the box")) and tab.count(css(".jack")) == 1
  wait(3s)
  tab.click("Next round")
  expect tab.count(css(".jack")) == 0
}

test "if the crank comes back just before your own trigger, you have to play it" {
  // In this game, your gasp scares each rival into playing just one note.
  tab = open_game(seed: 7)
  tab.click("Arm note 12")
  crank(tab, 9)
  tab.click("Gasp")
  wait_for_your_turn(tab)
  expect tab.is_visible("Your own trigger is next, and you have to play it.")
  expect tab.is_disabled("Stop") and tab.is_disabled("Gasp")
}

test "random clicks and keys never break the page" {
  set_time_limit(120s)
  tab = open_game()
  tab.run_random_steps(80)
  expect tab.is_visible(css(".music-box"))
}

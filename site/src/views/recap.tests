import test_tabs { css, wait }
import ../music/synthesizer { Speaker }
import ../page_helpers {
  Earplugs, both_rivals, crank, open_game, pots, repeat_turn, scores, wait_for_your_turn,
}

with test_tabs, Speaker = Earplugs {}

test "the recap shows every trigger, and what each player banked or lost" {
  tab = open_game()
  tab.click("Arm note 19")
  crank(tab, 3)
  tab.click("Stop")
  wait_for_your_turn(tab)
  crank(tab, 4)
  wait(3s)
  expect tab.texts(css(".headline")) == ["Pop! You played note 17, Baron Fox’s trigger."]
  expect tab.texts(css(".recap li")) == [
    "You armed 19 Lost 26 + 15 bonus No gasps",
    "Marzipan armed 30 Banked 15 + 25 bonus No gasps",
    "Baron Fox armed 17 Banked 15 + 15 bonus No gasps",
  ]
  expect tab.count(css(".frights")) == 0
}

test "the recap says when the trigger was yours" {
  (notes, headline, yours) = each(
    (11, "Pop! Marzipan played note 12, your trigger.", "You armed 12 Banked 66 1 true gasp"),
    (12, "Pop! You played note 12, your own trigger.", "You armed 12 Lost 78 No gasps"),
  )
  tab = open_game()
  tab.click("Arm note 12")
  crank(tab, notes)
  if notes < 12 { tab.click("Gasp") }
  wait(5s)
  expect tab.texts(css(".headline")) == [headline] and tab.texts(css(".recap .seat-you")) == [yours]
}

test "the recap says when a rival played their own trigger" {
  tab = open_game(seed: 12)
  tab.press("2")
  repeat_turn(tab, "c c c g")
  expect tab.texts(css(".headline")) == ["Pop! Baron Fox played note 16, their own trigger."]
}

test "a false gasp scares the rivals out of coins, and the recap counts them" {
  tab = open_game()
  tab.click("Arm note 25")
  crank(tab, 12)
  tab.click("Gasp")
  wait_for_your_turn(tab)

  // Marzipan doesn't call, and plays just one note.
  expect pots(tab) == "1 1 78"
  while tab.is_enabled("Crank") { crank(tab, 1) }
  wait(3s)
  expect tab.texts(css(".recap .seat-you small")) == ["1 bluff"]

  // With no hint at all she'd have dared three, for 6 coins in place of 1.
  expect tab.texts(css(".frights")) == ["Your gasping scared Marzipan out of 5 coins."]
}

test "the recap adds up a rival's calls of your bluffs, which earn you nothing" {
  tab = open_game(seed: 0)
  tab.click("Arm note 18")
  repeat_turn(tab, "c c g")
  expect tab.has_text(css(".headline"), "Pop! Baron Fox played note 18,")
  expect tab.texts(css(".recap .seat-left :is(span, .calls)"))
    == ["Banked 59 + 25 bonus", "Called you twice, took 29"]
  expect tab.texts(css(".recap .seat-you :is(span, small)")) == ["Banked 0 + 15 bonus", "2 bluffs"]
}

test "the recap counts three calls in figures" {
  tab = open_game(seed: 116, swapping: both_rivals)
  tab.click("Arm note 25")
  repeat_turn(tab, "c g")
  expect tab.has_text(css(".headline"), "Pop! Dr. Hoot played note 25,")
  expect tab.texts(css(".recap .seat-left .calls")) == ["Called you 3 times, took 36"]
  expect scores(tab) == "147 0 25"
}

test "the recap lists your bonus and both rewards for gasping" {
  tab = open_game(seed: 7)
  tab.click("Arm note 23")
  repeat_turn(tab, "c c g")
  expect tab.has_text(css(".headline"), "Pop! Marzipan played note 21,")
  expect tab.texts(css(".recap .seat-you :is(span, small)"))
    == ["Banked 15 + 15 bonus + 15 for bluffing + 30 for being called", "1 true gasp, 2 bluffs"]
  expect scores(tab) == "0 60 75"
}

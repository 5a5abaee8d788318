// Switching your card, on the page. Coins are in the page's order: left, right and then yours.
import test_tabs { BrowserTab, css, open_tab, wait }
import ./music/cues { Cue }
import ./music/synthesizer { Speaker }
import ./page_helpers {
  Earplugs, armed, crank, heard, notes_played, notes_with, offered, open_game, play_early_card,
  press_all, scores, wait_for_recap, wait_for_your_turn,
}

with test_tabs, Speaker = Earplugs {}

fn spares(tab: BrowserTab) -> Text { notes_with(tab, ".slot:has(.spare)") }

test "a click switches your card, which is then armed, with its bonus" {
  tab = open_game(seed: 41)
  expect offered(tab) == ""
  tab.click("Arm note 12")
  expect offered(tab) == "21 30"
  tab.click("Switch to note 30")
  expect armed(tab) == "30" and spares(tab) == "12 21" and offered(tab) == "12 21"
  expect tab.name_of(css("#note-12")) == "Note 12, your spare card, 0% risk"
  expect heard() == [Cue.latch, :latch] and tab.is_focused("Crank")
  crank(tab, 13)
  tab.click("Gasp")
  wait_for_recap(tab)
  expect tab.texts(css(".headline")) == ["Pop! Baron Fox played note 16, their own trigger."]
  expect tab.texts(css(".recap .seat-you b")) == ["You armed 30"] and scores(tab) == "18 0 131"
}

test "a key switches it too, and your gasp is judged by the card that you ended with" {
  tab = open_game(seed: 41)
  tab.click("Arm note 30")
  tab.press("1")
  crank(tab, 8)
  tab.click("Gasp")
  wait_for_recap(tab)
  expect tab.texts(css(".headline")) == ["Pop! Baron Fox played note 12, your trigger."]
  expect tab.texts(css(".recap .seat-you")) == ["You armed 12 Banked 36 1 true gasp"]
  expect scores(tab) == "18 0 36"
}

test "switches outlast a reload, and the offer ends with your first note" {
  tab = open_game()
  tab.click("Arm note 12")
  press_all(tab, "3 2 2")
  tab.reload()
  expect armed(tab) == "19" and offered(tab) == "12 25" and heard() == [Cue.latch, :latch, :latch]
  crank(tab, 1)
  for _ in 0..2 {
    press_all(tab, "1 3")
    expect armed(tab) == "19" and tab.count(css(".switches")) == 0 and heard().size == 4
    tab.reload()
  }

  crank(tab, 16)
  wait_for_recap(tab)
  expect tab.texts(css(".headline")) == ["Pop! You played note 17, Baron Fox’s trigger."]
  expect scores(tab) == "25 15 0"
}

test "the card that you switched to can rule out a call" {
  tab = open_game(seed: 1)
  tab.click("Arm note 24")
  tab.click("Switch to note 18")
  crank(tab, 3)
  tab.click("Stop")
  wait_for_your_turn(tab)
  expect notes_played(tab) == 14 and tab.is_visible("Your own trigger rules out a call.")
}

test "you can switch in a later round" {
  tab = open_game()
  for _ in 0..3 {
    play_early_card(tab, is_careful: false)
    tab.click("Next round")
  }

  expect scores(tab) == "50 40 0"
  tab.click("Arm note 10")
  expect offered(tab) == "15 26"
  tab.click("Switch to note 26")
  crank(tab, 20)
  wait_for_recap(tab)
  expect tab.texts(css(".headline")) == ["Pop! You played note 20, Baron Fox’s trigger."]
  expect scores(tab) == "65 55 0"
}

fn open_round_2() -> BrowserTab {
  tab = open_game()
  play_early_card(tab, is_careful: false)
  tab.click("Next round")
  tab
}

test "when a rival goes first, the offer ends with their first note, which a switch doesn't delay" {
  (switched, direct) = (open_round_2(), open_round_2())
  switched.press("1")
  direct.press("3")
  wait(1s)
  expect switched.is_visible("Marzipan has the crank.") and notes_played(switched) == 0
  switched.click(css(".switches button:last-child"))
  expect offered(switched) != "" and switched.screen() == direct.screen()
  wait(150ms)
  expect notes_played(switched) == 1 and switched.count(css(".switches")) == 0

  // Nor does it come back with your own first turn.
  for _ in 0..40 {
    press_all(switched, "1 2")
    expect armed(switched) == armed(direct) and switched.screen() == direct.screen()
    wait(500ms)
  }

  expect switched.is_focused("Crank") and switched.count(css(".switches")) == 0
}

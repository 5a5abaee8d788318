import test_tabs { css, role, wait }
import ../music/cues { Cue }
import ../music/synthesizer { Speaker }
import ../page_helpers {
  Earplugs, armed, expect_deal_41_to_come_round, heard, notes_played, open_at_his_gasp,
  open_deal_41_after_three_notes, open_game, pots, press_all, wait_for_note,
}

with test_tabs, Speaker = Earplugs {}

test "the rivals wait while the rules are open, and then finish the same turn" {
  // That's before Marzipan's first note, partway, after her last, and in Baron Fox's turn.
  note = each(3, 7, 12, 13)
  tab = open_deal_41_after_three_notes()
  tab.click("Stop")
  wait_for_note(tab, note)
  tab.click("How to play")
  stops = tab.count(css(".slot.stop"))
  wait(30s)
  tab.press("m")
  tab.press("c")
  expect tab.attribute(css("[aria-label=Mute]"), "aria-pressed") == "true"
  expect notes_played(tab) == note and tab.count(css(".slot.stop")) == stops
  tab.click("Close")
  expect_deal_41_to_come_round(tab)
}

test "M mutes and unmutes while the rules are open, and holding it counts once" {
  tab = open_game()
  tab.press("?")
  for is_muted in [true, false] {
    tab.key_down("m")
    tab.key_repeat("m")
    tab.key_up("m")
    expect tab.attribute(css("[aria-label=Mute]"), "aria-pressed") == "{is_muted}"
  }

  expect tab.is_visible(role(:dialog, "How to play"))
}

test "? opens the rules, and the keys work again once Escape has closed them" {
  tab = open_game()
  press_all(tab, "3 ? c c")
  expect tab.is_visible(role(:dialog, "How to play"))
  press_all(tab, "escape c")
  expect pots(tab) == "0 0 1"
}

test "no key arms, cranks, stops or gasps while the rules are open" {
  (arming, cranking) = (open_game(), open_deal_41_after_three_notes())
  for tab in [arming, cranking] { press_all(tab, "? 1 2 3 c s g escape") }

  expect arming.count(css(".trigger-card")) == 3
  expect pots(cranking) == "0 0 6" and cranking.is_enabled("Stop")
}

test "no key switches your card while the rules are open" {
  note = each("12", "19", "25")
  tab = open_game()
  tab.click("Arm note {note}")
  press_all(tab, "? 1 2 3 1 escape")
  expect armed(tab) == note and heard() == [Cue.latch]
}

test "B does nothing while the rules are open, and they don't undo a call" {
  tab = open_at_his_gasp(7, 24)
  press_all(tab, "? b escape")
  expect tab.is_enabled("Call the bluff")
  press_all(tab, "b ? escape")
  expect tab.is_visible("You called Baron Fox’s bluff! 4 notes to go.")
}

test "the rules explain calling, with its coins and its key" {
  tab = open_game()
  tab.press("?")
  for words in [
    "and 10 more",
    "bank 30 more if a true gasp",
    "15 for each false one",
    "Call the bluff",
    "your hunch of getting through the four notes",
    "the gasper’s record but not their character",
    "far out either way",
  ] {
    expect tab.has_text(role(:dialog, "How to play"), words)
  }
}

test "the rules explain switching, with its end and its keys" {
  tab = open_game()
  tab.press("?")
  for words in [
    "Switch to either spare",
    "until the tune’s first note",
    "switch to your late card",
  ] {
    expect tab.has_text(role(:dialog, "How to play"), words)
  }
}

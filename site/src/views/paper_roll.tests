import test_tabs { BrowserTab, css, wait }
import ../music/synthesizer { Speaker }
import ../page_helpers { Earplugs, armed, crank, notes_with, open_game, wait_for_your_turn }

with test_tabs, Speaker = Earplugs {}

test "the roll marks your cards, and keeps the rivals' triggers secret until the pop" {
  tab = open_game()
  expect notes_with(tab, ".slot:has(.choice)") == "12 19 25"
  tab.click("Arm note 25")
  crank(tab, 16)
  expect notes_with(tab, ".slot:has(.spare)") == "12 19"
  expect armed(tab) == "25"
  crank(tab, 1)
  wait(3s)
  expect armed(tab) == "17 25 30" and notes_with(tab, ".popped") == "17"
  expect tab.name_of(css("#note-17")) == "Note 17, armed by Baron Fox, played by you"
  expect tab.name_of(css("#note-30")) == "Note 30, armed by Marzipan"
}

test "the roll shows who played each note, and how they stopped" {
  tab = open_game()
  tab.click("Arm note 25")
  crank(tab, 3)
  tab.click("Stop")
  wait_for_your_turn(tab)
  expect notes_with(tab, ".played.seat-you") == "1 2 3"
  expect notes_with(tab, ".played.seat-left") == "4 5 6 7 8"
  expect notes_with(tab, ".played.seat-right") == "9 10 11 12 13"
  expect notes_with(tab, ".slot.stop") == "3 8 13" and notes_with(tab, ".next") == "14"
  expect tab.is_visible("Stakes ×2")
  crank(tab, 1)
  tab.click("Gasp")
  expect tab.name_of(css("#note-14")) == "Note 14, played by you, gasp"
  expect notes_with(tab, ".slot:has(.gasp)") == "14"
}

test "your hunch comes from your own cards, and gives no secret away" {
  tab = open_game()
  tab.click("Arm note 25")
  crank(tab, 16)

  // Note 17 is armed, but to you it's one of 14 unknown notes: 1 - (13/14)^2 is 14%.
  expect tab.is_visible("Note 17 pays 17 · 14% risk")
  expect tab.attribute(css("#note-17 .heat"), "style") == "opacity: 0.28;"
  expect tab.name_of(css("#note-19")) == "Note 19, your spare card, 0% risk"
  expect tab.name_of(css("#note-25")) == "Note 25, armed by you, 100% risk"
  expect tab.name_of(css("#note-26")) == "Note 26"
}

test "each round has a new tune" {
  tab = open_game()
  title = tab.texts(css(".roll h2"))
  tab.click("Arm note 12")
  crank(tab, 12)
  wait(3s)
  expect tab.texts(css(".roll h2")) == title
  tab.click("Next round")
  expect tab.texts(css(".roll h2")) != title and tab.count(css(".played")) == 0
}

test "higher notes are pinned higher on the roll" {
  tab = open_game()

  // This tune opens by falling for four notes, and then starts again from the top.
  tops = tab.bounding_boxes(css(".pin")).map(pin => pin.y + pin.height / 2.0)
  expect tops[0] < tops[1] < tops[2] < tops[3] and tops[4] == tops[0]
}

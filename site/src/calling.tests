// Calling a bluff, on the page. Coins are in the page's order: left, right and then yours.
import test_tabs { BrowserTab, becomes_true, css, open_tab, wait }
import ./music/synthesizer { Speaker }
import ./page_helpers {
  Earplugs, crank, notes_played, open_deal_41, open_game, pots, scores, wait_for_note,
  wait_for_your_turn,
}

with test_tabs, Speaker = Earplugs {}

fn wait_for_recap(tab: BrowserTab) { expect becomes_true(1m, () => tab.is_visible(css(".recap"))) }

test "Marzipan calls your bluff and takes your coins, even if she's interrupted before her first note" {
  tab = open_deal_41()
  tab.click("Gasp")
  wait(500ms)
  match each("nothing", "reload", "rules") {
    "reload" => tab.reload()
    "rules" => {
      tab.press("?")
      wait(30s)
      tab.press("escape")
    }
    else => {}
  }

  expect notes_played(tab) == 3
  wait_for_note(tab, 6)
  expect pots(tab) == "6 0 6"
  wait_for_note(tab, 7)
  expect pots(tab) == "26 0 0"
  wait_for_your_turn(tab)
  expect tab.texts(css(".slot.stop .place")) == ["3", "9", "14"] and tab.count(css(".gasp")) == 1
  expect pots(tab) == "37 15 0"
}

test "a bluff that isn't called earns 15 at the pop, and a true gasp that can't be earns nothing" {
  tab = open_deal_41()
  crank(tab, 10)
  tab.click("Gasp")
  while notes_played(tab) < 16 {
    expect tab.texts(css(".seat-you .pot")) == ["91"]
    wait(100ms)
  }

  wait_for_recap(tab)
  expect tab.texts(css(".slot:has(.gasp) .place")) == ["13", "15"] and scores(tab) == "18 0 131"
  expect tab.texts(css(".recap .seat-you span")) == ["Banked 91 + 25 bonus + 15 for bluffing"]
}

test "at 23% Captain Tin calls a true gasp, which earns 30, and Marzipan doesn't" {
  (is_tin, banked, yours) =
    each((false, "18 0 36", "Banked 36"), (true, "0 15 66", "Banked 36 + 30 for being called"))
  tab = open_tab("/?seed=41")
  if is_tin { tab.click("Swap Marzipan") }
  tab.click("Start the game")
  tab.click("Arm note 12")
  crank(tab, 8)
  tab.click("Gasp")
  wait_for_recap(tab)
  expect notes_played(tab) == 12 and scores(tab) == banked
  expect tab.texts(css(".recap .seat-you span")) == [yours]
}

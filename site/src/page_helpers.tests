import test_tabs { BrowserTab, becomes_true, css, open_tab }
import ./music/cues { Cue }
import ./music/synthesizer { Speaker }

// A silent speaker. Without it, every page test would need Chromium for its Web Audio.
pub data Earplugs {}

pub Earplugs is Speaker {
  fn play(self, _cue: Cue) {}
}

// In the first round of the usual game you go first, with the cards 12, 19 and 25. Marzipan has 11,
// 18 and 30, and arms 30. Baron Fox has 7, 17 and 32, and arms 17.
pub fn open_game(seed: Int = 3) -> BrowserTab {
  tab = open_tab("/?seed={seed}")
  tab.click("Start the game")
  tab
}

pub fn crank(tab: BrowserTab, notes: Int) {
  for _ in 0..notes { tab.click("Crank") }
}

pub fn wait_for_your_turn(tab: BrowserTab) {
  expect becomes_true(1m, () => tab.is_enabled("Crank"))
}

// The figures on the plates are in the page's order: Marzipan, Baron Fox and then you.
pub fn pots(tab: BrowserTab) -> Text { tab.texts(css(".pot")).join(" ") }
pub fn scores(tab: BrowserTab) -> Text { tab.texts(css(".score")).join(" ") }

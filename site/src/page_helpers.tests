import json
import test_tabs { BrowserTab, becomes_true, css, open_blank_tab, open_tab, wait }
import ./music/cues { Cue }
import ./music/synthesizer { Speaker }
import ./rules/helpers { usual_rivals }
import ./rules/sitting { Transcript }

// A silent speaker. Without it, every page test would need Chromium for its Web Audio.
pub data Earplugs {}

pub Earplugs is Speaker {
  fn play(self, _cue: Cue) {}
}

// Every sound that the page has asked for, in order.
pub fn heard() -> List<Cue> { Speaker.play.calls.map(call => call.args.cue) }

// The same without the tune's notes.
pub fn effects_heard() -> List<Cue> { heard().filter(cue => cue is not :pluck(_, _)) }

// In the first round of the usual game you go first, with the cards 12, 19 and 25. Marzipan has 11,
// 18 and 30, and arms 30. Baron Fox has 7, 17 and 32, and arms 17.
pub fn open_game(seed: Int = 3, swapping: [Str] = []) -> BrowserTab {
  open_game_at("/?seed={seed}", swapping: swapping)
}

pub fn open_game_at(address: Str, swapping: [Str] = []) -> BrowserTab {
  tab = open_tab(address)
  for toy in swapping { tab.click("Swap {toy}") }
  tab.click("Start the game")
  tab
}

// Swapping these brings Captain Tin and Dr. Hoot.
pub const both_rivals = ["Marzipan", "Baron Fox"]

// The same deal as an ordinary game, which counts. It's put where a reload would find it.
pub fn open_ordinary_game(seed: Int = 3) -> BrowserTab {
  open_kept_game(Transcript { seed, is_practice: false, rivals: usual_rivals, moves: [] })
}

pub fn open_kept_game(game: Transcript) -> BrowserTab {
  tab = open_blank_tab()
  tab.store(:session, "crank.game.2", json.encode(game))
  tab.visit("/")
  tab
}

pub fn crank(tab: BrowserTab, notes: Int) {
  for _ in 0..notes { tab.click("Crank") }
}

pub fn press_all(tab: BrowserTab, keys: Str) {
  for key in keys.split(' ') { tab.press(key) }
}

// The numbers of the notes on the roll that match, as in "12 19".
pub fn notes_with(tab: BrowserTab, selector: Str) -> Text {
  tab.texts(css("{selector} .place")).join(" ")
}

pub fn armed(tab: BrowserTab) -> Text { notes_with(tab, ".slot:has(.armed)") }
pub fn notes_played(tab: BrowserTab) -> Int { tab.count(css(".played")) }

// The cards that you're offered a switch to.
pub fn offered(tab: BrowserTab) -> Text { tab.texts(css(".switches button")).join(" ") }

pub fn wait_for_note(tab: BrowserTab, note: Int) {
  expect becomes_true(1m, () => notes_played(tab) == note)
}

fn open_after_three_notes(seed: Int, trigger: Int) -> BrowserTab {
  tab = open_game(seed: seed)
  tab.click("Arm note {trigger}")
  crank(tab, 3)
  tab
}

// You've armed note 30, and still have the crank.
pub fn open_deal_41_after_three_notes() -> BrowserTab { open_after_three_notes(41, 30) }

// If you stop there, Marzipan plays notes 4 to 12 and Baron Fox 13 and 14, and both stop calmly.
pub fn expect_deal_41_to_come_round(tab: BrowserTab) {
  wait_for_your_turn(tab)
  expect notes_with(tab, ".played.seat-left") == "4 5 6 7 8 9 10 11 12"
  expect notes_with(tab, ".played.seat-right") == "13 14"
  expect notes_with(tab, ".slot.stop") == "3 12 14" and tab.count(css(".gasp")) == 0
  expect tab.is_visible("Stakes ×2") and pots(tab) == "45 3 6"
}

// Plays three notes and stops. With these tests' deals, Baron Fox gasps as the crank comes back.
pub fn open_at_his_gasp(seed: Int, trigger: Int) -> BrowserTab {
  tab = open_after_three_notes(seed, trigger)
  tab.click("Stop")
  wait_for_your_turn(tab)
  tab
}

pub fn wait_for_your_turn(tab: BrowserTab) {
  expect becomes_true(1m, () => tab.is_enabled("Crank"))
}

pub fn wait_for_recap(tab: BrowserTab) {
  expect becomes_true(1m, () => tab.is_visible(css(".recap")))
}

// At each of your turns until the recap, you press these keys.
pub fn repeat_turn(tab: BrowserTab, keys: Str) {
  while not tab.is_visible(css(".recap")) {
    if tab.is_enabled("Crank") { press_all(tab, keys) }
    wait(2s)
  }
}

// You arm the early card, and crank on until the box pops. If you're careful, you stop before
// your own trigger.
pub fn play_early_card(tab: BrowserTab, is_careful: Bool = true) {
  tab.click(css(".trigger-card:first-child"))
  while tab.count(css(".recap")) == 0 {
    if is_careful and tab.is_visible("Your own trigger is next. Stop now!") {
      tab.click("Stop")
    } else if tab.is_enabled("Crank") {
      tab.click("Crank")
    } else {
      wait(2s)
    }
  }
}

pub fn play_to_the_last_pop(tab: BrowserTab) {
  for round in 1..=6 {
    play_early_card(tab)
    if round < 6 { tab.click("Next round") }
  }
}

pub const practice_note = "Practice deal: not counted in your results."

// The figures on the plates are in the page's order: Marzipan, Baron Fox and then you.
pub fn pots(tab: BrowserTab) -> Text { tab.texts(css(".pot")).join(" ") }
pub fn scores(tab: BrowserTab) -> Text { tab.texts(css(".score")).join(" ") }

// Calling a bluff, on the page. Coins are in the page's order: left, right and then yours.
import random
import sim { always }
import test_tabs { BrowserTab, becomes_true, css, open_tab, wait }
import ./music/cues { Cue }
import ./music/synthesizer { Speaker }
import ./page_helpers {
  Earplugs, both_rivals, crank, effects_heard, notes_played, notes_with, open_at_his_gasp,
  open_deal_41_after_three_notes, open_game, open_kept_game, pots, press_all, repeat_turn, scores,
  wait_for_note, wait_for_recap, wait_for_your_turn,
}
import ./rules/helpers { first_moves, random_game }
import ./rules/percent { percent }
import ./rules/scene { scene_of }
import ./rules/sitting

with test_tabs, Speaker = Earplugs {}

fn prompt(tab: BrowserTab) -> Text { tab.texts(css(".prompt")).join("") }

test "Marzipan calls your bluff and takes your coins, even if she's interrupted before her first note" {
  tab = open_deal_41_after_three_notes()
  tab.click("Gasp")
  wait(500ms)
  match each("nothing", "reload", "rules") {
    "reload" => tab.reload()
    "rules" => {
      tab.press("?")
      wait(30s)
      tab.press("escape")
    }
    else => {}
  }

  expect notes_played(tab) == 3 and prompt(tab) == "Marzipan called your bluff! 4 notes to go."
  wait_for_note(tab, 6)
  expect pots(tab) == "6 0 6"
  wait_for_note(tab, 7)
  expect pots(tab) == "26 0 0" and prompt(tab) == "Marzipan took 16 coins: your 6, and 10 more."
  wait_for_your_turn(tab)
  expect notes_with(tab, ".slot.stop") == "3 9 14" and tab.count(css(".gasp")) == 1
  expect pots(tab) == "37 15 0" and tab.count(css(".call, .no-call")) == 0
}

test "Marzipan calls one bluff after another, and takes what you have each time" {
  tab = open_game(seed: 0)
  tab.click("Arm note 18")
  for taking in ["13 coins: your 3", "16 coins: your 6"] {
    wait_for_your_turn(tab)
    press_all(tab, "c c g")
    expect becomes_true(1m, () => prompt(tab) == "Marzipan took {taking}, and 10 more.")
  }
}

test "one rival calls the other, and you're told what was taken" {
  tab = open_game(seed: 42, swapping: both_rivals)
  tab.click("Arm note 23")
  press_all(tab, "c c s")
  expect becomes_true(1m, () => tab.count(css(".called")) == 4)
  expect notes_played(tab) == 11
  expect prompt(tab) == "Dr. Hoot called Captain Tin’s bluff! 4 notes to go."
  wait_for_note(tab, 15)
  expect prompt(tab) == "Dr. Hoot took 55 coins: Captain Tin’s 45, and 10 more."
  repeat_turn(tab, "c c s")
  expect tab.has_text(css(".headline"), "Pop! You played note 22,") and scores(tab) == "27 107 0"
}

test "a bluff that isn't called earns 15 at the pop, and a true gasp that can't be earns nothing" {
  tab = open_deal_41_after_three_notes()
  crank(tab, 10)
  tab.click("Gasp")
  while notes_played(tab) < 16 {
    expect tab.texts(css(".seat-you .pot")) == ["91"]
    wait(100ms)
  }

  wait_for_recap(tab)
  expect notes_with(tab, ".slot:has(.gasp)") == "13 15" and scores(tab) == "18 0 131"
  expect tab.texts(css(".recap .seat-you span")) == ["Banked 91 + 25 bonus + 15 for bluffing"]
}

test "at 23% Captain Tin calls a true gasp, which earns 30, and Marzipan doesn't" {
  (is_tin, banked, yours) =
    each((false, "18 0 36", "Banked 36"), (true, "0 15 66", "Banked 36 + 30 for being called"))
  tab = if is_tin { open_game(seed: 41, swapping: ["Marzipan"]) } else { open_game(seed: 41) }
  tab.click("Arm note 12")
  crank(tab, 8)
  tab.click("Gasp")
  wait_for_recap(tab)
  expect notes_played(tab) == 12 and scores(tab) == banked
  expect tab.texts(css(".recap .seat-you span")) == [yours]
}

// This is the example in README.md.
test "you call Baron Fox, play the four notes and take his coins, with or without reloads" {
  reloads = each(false, true)
  tab = open_at_his_gasp(7, 24)
  expect pots(tab) == "15 21 6" and tab.is_visible("Stakes ×2")
  expect notes_with(tab, ".slot:has(.spare)") == "12 23"
    and notes_with(tab, ".slot.stop") == "3 8 14"
  expect tab.texts(css(".call small")) == ["Take 31 coins · hunch: 16%"]
  tab.click("Call the bluff")
  if reloads { tab.reload() }
  expect notes_played(tab) == 14 and prompt(tab) == "You called Baron Fox’s bluff! 4 notes to go."
  expect tab.is_focused("Crank") and tab.count(css(".call")) == 0
  crank(tab, 3)
  if reloads { tab.reload() }
  press_all(tab, "s g b")
  expect pots(tab) == "15 21 18" and prompt(tab) == "You called Baron Fox’s bluff! 1 note to go."
  expect tab.is_disabled("Stop") and tab.is_disabled("Gasp")
  crank(tab, 1)
  if reloads { tab.reload() }
  expect pots(tab) == "15 0 57" and prompt(tab) == "You took 31 coins: Baron Fox’s 21, and 10 more."
  tab.click("Stop")
  wait_for_recap(tab)
  expect notes_with(tab, ".played.seat-left") == "4 5 6 7 8 19 20"
  expect notes_played(tab) == 21 and scores(tab) == "46 0 82"
  expect tab.texts(css(".headline")) == ["Pop! Baron Fox played note 21, their own trigger."]
  expect tab.texts(css(".recap li")) == [
    "You armed 24 Banked 57 + 25 bonus No gasps Called Baron Fox, took 31",
    "Marzipan armed 25 Banked 21 + 25 bonus No gasps",
    "Baron Fox armed 21 Lost 2 + 15 bonus 1 bluff",
  ]
}

test "calling a true gasp pops the box on you, and earns the gasper 30" {
  tab = open_at_his_gasp(1, 24)
  expect pots(tab) == "10 28 6" and tab.texts(css(".call small")) == ["Take 38 coins · hunch: 22%"]
  tab.press("b")
  crank(tab, 2)
  wait_for_recap(tab)
  expect notes_played(tab) == 16 and scores(tab) == "35 73 0"
  expect tab.texts(css(".recap .seat-right span")) == ["Banked 28 + 15 bonus + 30 for being called"]
}

test "an offer calls its figure a hunch, which can be far out" {
  tab = open_game(seed: 204)
  while not (tab.is_visible("Round 3 of 6") and tab.is_visible(css(".call"))) {
    if tab.is_visible("Next round") { tab.click("Next round") }
    if tab.is_visible(css(".cards")) { tab.press("3") }
    if tab.is_enabled("Crank") { press_all(tab, "c s") }
    wait(1s)
  }

  terms = "Take 13 coins · hunch: 82%"
  expect notes_played(tab) == 2 and tab.texts(css(".call small")) == [terms]
  expect tab.attribute("Call the bluff", "aria-description") == terms
  press_all(tab, "b c c c c")
  wait_for_recap(tab)
  expect tab.has_text(css(".headline"), "Pop! You played note 6,")
}

test "any offer gives your estimate as a hunch, to a screen reader too, and never as a chance" (
  seed: Int,
  choices: u32,
) {
  var rng = random.new(choices)
  game = random_game(seed, edit rng)
  offered = first_moves(game, game.moves.find_last_where(move => move == :call(:you)) else return)
  scene = scene_of(sitting.restore(offered)?.game else panic("the game was played by the rules"))
  some(:call(prize, estimate)) = scene.offer else panic("the call was accepted")
  terms = "Take {prize} coins · hunch: {percent(estimate)}%"

  tab = open_kept_game(offered)
  expect tab.texts(css(".call small")) == [terms]
  expect tab.attribute("Call the bluff", "aria-description") == terms
  expect not tab.screen().contains("chance")
}

test "you're told if your own trigger rules out a call, and B then does nothing" {
  tab = open_at_his_gasp(1, 18)
  expect tab.is_visible("Your own trigger rules out a call.") and tab.count(css(".call")) == 0
  tab.press("b")
  crank(tab, 1)
  expect tab.count(css(".no-call")) == 0
  tab.click("Stop")
  expect tab.name_of(css("#note-15")) == "Note 15, played by you, stop"
}

test "a pop on the fourth note takes nothing, and the called bluff earns nothing" {
  tab = open_at_his_gasp(17, 31)
  expect notes_played(tab) == 16 and pots(tab) == "45 10 6"
  tab.click("Call the bluff")
  crank(tab, 4)
  wait_for_recap(tab)
  expect scores(tab) == "60 25 0" and tab.texts(css(".calls")) == ["Called Baron Fox, took nothing"]
}

test "a caller who's through the four notes is still warned of their own trigger" {
  tab = open_at_his_gasp(219, 19)
  tab.press("b")
  crank(tab, 4)
  expect prompt(tab)
    == "You took 38 coins: Baron Fox’s 28, and 10 more. Your own trigger is next. Stop now!"
}

test "your call has its own sound, marks its four notes, and leaves the bluffer caught" {
  tab = open_at_his_gasp(7, 24)
  before = effects_heard()
  expect tab.count(css(".called")) == 0
  tab.press("b")
  expect notes_with(tab, ".called") == "15 16 17 18"
  crank(tab, 3)
  expect tab.name_of(css("#note-17")) == "Note 17, in your call, played by you"
  expect effects_heard() == before + [Cue.call]
    and tab.texts(css(".remark")) == ["My heart! No further!"]
  crank(tab, 1)
  expect effects_heard() == before + [Cue.call, :coins]
  expect tab.texts(css(".remark")) == ["Unmasked! And robbed!"]
}

test "a rival who calls doesn't look scared even for a moment" {
  tab = open_deal_41_after_three_notes()
  always(
    () => tab.count(css(".portrait.scared")) == 0,
    () => {
      tab.click("Gasp")
      expect tab.texts(css(".remark")) == ["Fibber! I call!"]
      wait_for_note(tab, 9)
    },
  )

  expect tab.count(css(".seat-left .portrait.calling")) == 1
  expect effects_heard() == [Cue.latch, :gasp, :call, :coins]
}

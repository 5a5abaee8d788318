import random
import test_tabs { BrowserTab, css, open_tab, role, wait }
import ./music/synthesizer { Speaker }
import ./page_helpers {
  Earplugs, armed, crank, expect_deal_41_to_come_round, heard, notes_played, notes_with, offered,
  open_deal_41_after_three_notes, open_game, open_game_at, open_kept_game, pots, press_all, scores,
  wait_for_note, wait_for_recap, wait_for_your_turn,
}
import ./rules/helpers { first_moves, random_game }

with test_tabs, Speaker = Earplugs {}

test "a reload in your turn brings it back as it stood" {
  tab = open_deal_41_after_three_notes()
  tab.reload()
  expect pots(tab) == "0 0 6" and armed(tab) == "30"
  expect tab.has_text("Crank", "Note 4 pays 4 ·") and tab.is_focused("Crank")
  tab.click("Stop")
  expect_deal_41_to_come_round(tab)
}

test "a rival finishes a turn that a reload broke off" {
  tab = open_deal_41_after_three_notes()
  tab.click("Stop")
  for (note, stops) in [(7, 1), (12, 1), (13, 2)] {
    wait_for_note(tab, note)
    tab.reload()
    expect notes_played(tab) == note and tab.count(css(".slot.stop")) == stops
  }

  expect_deal_41_to_come_round(tab)
}

test "a reload after the pop brings the recap, and one before arming brings the same cards" {
  tab = open_deal_41_after_three_notes()
  crank(tab, 13)
  tab.reload()
  expect tab.texts(css(".headline")) == ["Pop! You played note 16, Baron Fox’s trigger."]
  expect tab.texts(css(".recap .seat-you")) == ["You armed 30 Lost 136 + 25 bonus No gasps"]
  wait(3s)
  expect scores(tab) == "15 15 0" and heard().last() is some(:pop)
  tab.click("Next round")
  before = tab.screen()
  tab.reload()
  expect tab.screen() == before and tab.is_visible("Round 2 of 6")
  expect tab.count(css(".trigger-card")) == 3
}

test "an ordinary game is kept from Start the game on, with the rivals that you chose" {
  tab = open_tab(each("/", "/?seed=jack"))
  tab.click("Swap Marzipan")
  tab.reload()
  tab.click("Swap Baron Fox")
  tab.click("Start the game")
  before = tab.screen()
  tab.reload()
  expect tab.screen() == before
    and tab.texts(css(".plate h2")) == ["Marzipan", "Captain Tin", "You"]
}

test "each tab has its own game" {
  (one, other) = (open_deal_41_after_three_notes(), open_game(seed: 41))
  other.click("Arm note 12")
  crank(other, 1)
  for tab in [one, other] { tab.reload() }
  expect pots(one) == "0 0 6" and pots(other) == "0 0 1"
  one.close()
  expect open_tab("/?seed=41").is_visible("Start the game")
}

test "going to another deal's address abandons the game" {
  (here, there) = each(("/?seed=41", "/?seed=42"), ("/?seed=41", "/"), ("/", "/?seed=41"))
  tab = open_game_at(here)
  for address in [there, here] {
    tab.visit(address)
    expect tab.is_visible("Start the game")
  }

  expect tab.stored(:local, "crank.career") is none
}

test "Back neither revives an abandoned game nor undoes a move" {
  (abandoned, played_on) = (open_deal_41_after_three_notes(), open_deal_41_after_three_notes())
  abandoned.visit("/?seed=42")
  played_on.visit("/?seed=41&from=a-friend")
  crank(played_on, 1)
  for tab in [abandoned, played_on] { tab.back() }
  expect abandoned.is_visible("Start the game") and pots(played_on) == "0 0 10"
}

// A test's Back loads the page afresh. This is Back to a page that the browser kept in memory, just
// as it was left, while a later visit played on.
fn come_back(tab: BrowserTab, kept: Text?) {
  tab.store(:session, key, kept, is_heard: false)
  tab.fire_event(css("main"), "pageshow")
}

fn open_at_note_9() -> BrowserTab {
  tab = open_game()
  press_all(tab, "3 c c c s")
  wait_for_note(tab, 9)
  tab
}

test "Back to a page that was left in Baron Fox's turn lets Marzipan start the next round" {
  later = open_at_note_9()
  later.reload()
  wait_for_your_turn(later)
  crank(later, 4)
  wait_for_recap(later)
  expect scores(later) == "40 30 0"
  later.click("Next round")
  later.click("Arm note 10")
  later.press("?")

  tab = open_at_note_9()
  come_back(tab, later.stored(:session, key))
  expect tab.is_visible("Round 2 of 6") and notes_played(tab) == 0
  wait_for_recap(tab)
  expect notes_with(tab, ".played.seat-left") == "1 2 3 4 5 6 7 8 9 10"
  expect scores(tab) == "40 55 0" and not tab.is_visible(role(:alert))
}

test "whenever a page was left, and however far its game has gone since, Back is like a reload" (
  seed: Int,
  choices: u32,
) {
  set_time_limit(120s)
  var rng = random.new(choices)
  game = random_game(seed, edit rng)
  tab = open_kept_game(first_moves(game, rng.between(0, game.moves.size)))
  wait(Duration.from_ms(rng.below(3000)))
  left = json.decode<Transcript>(tab.stored(:session, key) else panic("a game was opened"))

  // The game may be where it was left, a few moves on, or in another round.
  since = rng.below(rng.choice([1, 20, 200]) else panic("there are three"))
  now = first_moves(game, min(left.moves.size + since, game.moves.size))
  come_back(tab, json.encode(now))
  reloaded = open_kept_game(now)
  while not (tab.is_visible(css(".cards, .recap")) or tab.is_enabled("Crank")) {
    expect tab.screen() == reloaded.screen()
    wait(700ms)
  }

  wait(5s)
  expect tab.screen() == reloaded.screen()
  expect tab.stored(:session, key) == reloaded.stored(:session, key)
}

test "what isn't a game opens the lobby, and leaves your results alone" {
  tab = open_deal_41_after_three_notes()
  results = `{"games":2,"wins":1,"best_score":300}`
  tab.store(:local, "crank.career", results)
  kept = tab.stored(:session, key) else panic("a game was started")
  note = `{"crank":"you"}`

  // The last has 18 notes, where note 16 is armed.
  spoiled = each(
    "jack",
    "",
    "null",
    "\{}",
    kept[..kept.size - 1],
    kept.replace(note, List.filled(6, note).join(",")),
  )
  tab.store(:session, key, spoiled)
  tab.reload()
  expect tab.is_visible("You’ve won 1 of 2 games, and your best score is 300.")
  tab.click("Start the game")
  tab.click("Arm note 21")
  crank(tab, 1)
  tab.reload()
  expect pots(tab) == "0 0 1" and tab.stored(:local, "crank.career") == results
}

test "a game that was kept before there were calls opens the lobby, and your results stay" {
  tab = open_tab("/")
  results = `{"games":2,"wins":1,"best_score":300}`
  tab.store(:local, "crank.career", results)
  before = `{"seed":41,"is_practice":false,"rivals":{"left":"rabbit","right":"fox"},"moves":[{"arm":"late"},{"crank":"you"}]}`
  tab.store(:session, "crank.game", before)
  tab.reload()
  expect tab.is_visible("Start the game") and tab.stored_keys(:session).is_empty()
  expect tab.stored(:local, "crank.career") == results

  // The same moves are a game if they were kept since.
  tab.store(:session, key, before)
  tab.reload()
  expect pots(tab) == "0 0 1"
}

test "a game that was kept before there were switches opens as it stood" {
  (notes, played, offer) = each(("", 0, "12 21"), (`,{"crank":"you"}`, 1, ""))
  tab = open_tab("/?seed=41")
  opening =
    `{"seed":41,"is_practice":true,"rivals":{"left":"rabbit","right":"fox"},"moves":[{"arm":"late"}`
  tab.store(:session, key, opening + notes + "]}")
  tab.reload()
  expect armed(tab) == "30" and notes_played(tab) == played and offered(tab) == offer
}

const warning = "This game can’t be saved, so a reload would end it."

test "if the game can't be saved, play goes on, and you're told once" {
  tab = open_deal_41_after_three_notes()
  expect not tab.is_visible(warning)
  tab.set_storage_full(true)
  tab.click("Stop")
  wait_for_note(tab, 6)
  expect tab.count(css(".toast")) == 1 and tab.is_visible(warning)
  expect_deal_41_to_come_round(tab)
  wait(10s)
  crank(tab, 1)
  expect pots(tab) == "45 3 8" and not tab.is_visible(warning) and not tab.is_visible(role(:alert))
}

test "a move that couldn't be saved isn't undone by a reload" {
  tab = open_deal_41_after_three_notes()
  tab.set_storage_full(true)
  crank(tab, 13)
  tab.reload()
  expect tab.is_visible("Start the game")
}

test "once there's room again, the whole game is kept" {
  tab = open_deal_41_after_three_notes()
  for is_full in [true, false] {
    tab.set_storage_full(is_full)
    crank(tab, 1)
  }

  tab.reload()
  expect pots(tab) == "0 0 15"
}

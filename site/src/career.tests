import test_tabs { css, open_tab, role }
import ./music/synthesizer { Speaker }
import ./page_helpers {
  Earplugs, open_game, open_game_at, open_ordinary_game, play_to_the_last_pop, practice_note,
}

with test_tabs, Speaker = Earplugs {}

test "you're told if your result couldn't be saved, and only then" {
  set_time_limit(120s)
  is_full = each(true, false)
  tab = open_ordinary_game()
  tab.set_storage_full(is_full)
  play_to_the_last_pop(tab)
  expect tab.is_visible(role(:alert)) == is_full
}

test "a game still ends if the saved counts are as high as they go" {
  set_time_limit(120s)
  tab = open_ordinary_game()
  tab.store(:local, "crank.career", `{"games":4294967295,"wins":4294967295,"best_score":5}`)
  play_to_the_last_pop(tab)
  expect open_tab("/")
    .is_visible("You’ve won 4,294,967,295 of 4,294,967,295 games, and your best score is 111.")
}

test "a practice game isn't counted, and the game after it is counted once" {
  set_time_limit(120s)
  tab = open_game(seed: 41)
  play_to_the_last_pop(tab)
  tab.reload()
  tab.click("See who won")
  expect tab.is_visible(practice_note) and tab.stored(:local, "crank.career") is none
  tab.click("Play again")
  expect tab.address() == "/"
  tab.reload()
  play_to_the_last_pop(tab)
  for _ in 0..2 { tab.reload() }
  tab.click("See who won")
  expect tab.has_text(css(".finale"), " of 1 game, and") and not tab.is_visible(practice_note)
}

test "practice leaves your best score alone, and Change rivals leads to a game that counts" {
  set_time_limit(120s)
  tab = open_game()
  results = `{"games":2,"wins":1,"best_score":5}`
  tab.store(:local, "crank.career", results)
  play_to_the_last_pop(tab)
  tab.click("See who won")
  tab.click("Change rivals")
  expect tab.address() == "/" and tab.stored(:local, "crank.career") == results
  expect tab.stored_keys(:session).is_empty()
  tab.click("Start the game")
  play_to_the_last_pop(tab)
  expect open_tab("/").has_text(css(".career"), " of 3 games, and")
}

test "a game counts if its address has a seed that isn't a number" {
  set_time_limit(120s)
  tab = open_game_at("/?seed=jack")
  play_to_the_last_pop(tab)
  expect open_tab("/").has_text(css(".career"), " of 1 game, and")
}

test "a game that's finished in two copies of a tab is counted once" {
  set_time_limit(120s)
  (one, copied) = (open_ordinary_game(), open_ordinary_game())
  for tab in [one, copied] { play_to_the_last_pop(tab) }
  expect open_tab("/").is_visible("You’ve won 1 of 1 game, and your best score is 111.")
}

import test_tabs { open_tab, role }
import ./music/synthesizer { Speaker }
import ./page_helpers { Earplugs, open_game, play_to_the_last_pop }

with test_tabs, Speaker = Earplugs {}

test "you're told if your result couldn't be saved, and only then" {
  set_time_limit(120s)
  is_full = each(true, false)
  tab = open_game()
  tab.set_storage_full(is_full)
  play_to_the_last_pop(tab)
  expect tab.is_visible(role(:alert)) == is_full
}

test "a game still ends if the saved counts are as high as they go" {
  set_time_limit(120s)
  tab = open_game()
  tab.store(:local, "crank.career", `{"games":4294967295,"wins":4294967295,"best_score":5}`)
  play_to_the_last_pop(tab)
  expect open_tab("/")
    .is_visible("You’ve won 4,294,967,295 of 4,294,967,295 games, and your best score is 111.")
}

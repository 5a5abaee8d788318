import test_tabs { role }
import ./music/synthesizer { Speaker }
import ./page_helpers { Earplugs, open_game, play_to_the_last_pop }

with test_tabs, Speaker = Earplugs {}

test "you're told if your result couldn't be saved, and only then" {
  set_time_limit(120s)
  is_full = each(true, false)
  tab = open_game()
  tab.set_storage_full(is_full)
  play_to_the_last_pop(tab)
  expect tab.is_visible(role(:alert)) == is_full
}

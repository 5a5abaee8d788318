// Seeds: which deal an address opens, and whether that game is practice.
import test_tabs { BrowserTab, css, open_tab }
import ./music/synthesizer { Speaker }
import ./page_helpers {
  Earplugs, notes_played, open_game, open_game_at, open_ordinary_game, play_to_the_last_pop,
  practice_note, press_all,
}

with test_tabs, Speaker = Earplugs {}

fn deal(tab: BrowserTab) -> List<Text> { tab.texts(css(".roll h2, .trigger-card b")) }

test "any whole number will do as a seed" {
  tab = open_game_at("/?seed={each("-9223372036854775808", "99999999999999999999")}")
  expect tab.count(css(".trigger-card")) == 3
}

test "the largest and smallest seeds are kept exactly" {
  tab = open_game(seed: each(Int.max_value(), Int.min_value()))
  before = tab.screen()
  tab.reload()
  expect tab.screen() == before and tab.count(css(".trigger-card")) == 3
}

test "a seed of any length always opens the same deal, outlasts a reload, and is practice" {
  set_time_limit(120s)
  seed =
    each("12345678901234567890", "9223372036854775808", "-12345678901234567890", "9".repeat(100))
  (one, other) = (open_game_at("/?seed={seed}"), open_game_at("/?seed={seed}"))
  expect deal(one) == deal(other)
  press_all(one, "1 c")
  before = one.screen()
  one.reload()
  expect one.screen() == before and notes_played(one) == 1

  play_to_the_last_pop(other)
  other.click("See who won")
  expect other.is_visible(practice_note)
  expect other.stored(:local, "crank.career") is none
}

test "the next long seed is another deal" {
  expect deal(open_game_at("/?seed=12345678901234567890"))
    != deal(open_game_at("/?seed=12345678901234567891"))
}

test "a seed that friends have shared keeps its deal" {
  (seed, cards) = each(
    ("9223372036854775807", "6 15 30"),
    ("-5", "10 15 31"),
    ("007", "12 23 24"),
    ("12345678901234567890", "6 17 24"),
  )
  expect deal(open_game_at("/?seed={seed}"))[1..].join(" ") == cards
}

test "swapping a rival keeps the seed's cards and tune" {
  (usual, swapped) = (open_game(), open_game(swapping: ["Marzipan"]))
  expect swapped.texts(css(".trigger-card b")) == ["12", "19", "25"]
  expect swapped.texts(css(".roll h2")) == usual.texts(css(".roll h2"))
}

test "a seed that isn't a whole number opens an ordinary game" {
  seed = each("7.5", "jack", "", "-", "12345678901234567890.5", "12345678901234567890x")
  tab = open_game_at("/?seed={seed}")
  before = deal(tab)

  // Only an ordinary game is kept for the plain address.
  tab.visit("/")
  expect deal(tab) == before and before.size == 4
}

test "without a seed that makes sense, each visit has its own deal" {
  address = each("/", "/?seed=jack")
  var deals = Set<List<Text>>()
  for _ in 0..4 { deals.add(deal(open_game_at(address))) }
  expect deals.size == 4
}

test "a long seed's address abandons an ordinary game, as any other deal's does" {
  tab = open_ordinary_game()
  tab.visit("/?seed=12345678901234567890")
  tab.click("Start the game")
  expect deal(tab) == deal(open_game_at("/?seed=12345678901234567890"))
}

test "a seed may have a plus sign, but a bare + in an address is a space" {
  (seed, is_practice) = each(("%2B7", true), ("+7", false))
  tab = open_game_at("/?seed={seed}")
  expect (deal(tab)[1..] == ["12", "23", "24"]) == is_practice

  // Only an ordinary game is kept for the plain address.
  tab.visit("/")
  expect tab.is_visible("Start the game") == is_practice
}

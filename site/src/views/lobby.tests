import test_tabs { css, open_tab }
import ../page_helpers { open_game_at }

with test_tabs

test "a rival can be swapped for any toy that isn't already at the table" {
  tab = open_tab("/")
  names = css(".plate h2")
  expect tab.texts(names) == ["Marzipan", "Baron Fox"]
  tab.click("Swap Marzipan")
  expect tab.texts(names) == ["Captain Tin", "Baron Fox"]
  tab.click("Swap Baron Fox")
  expect tab.texts(names) == ["Captain Tin", "Dr. Hoot"]
  tab.click("Start the game")
  expect tab.texts(names) == ["Captain Tin", "Dr. Hoot", "You"] and tab.is_visible("Round 1 of 6")
}

test "a seed that makes no sense is ignored, and any whole number will do" {
  tab = open_game_at("/?seed={each("", "jack", "-9223372036854775808", "99999999999999999999")}")
  expect tab.count(css(".trigger-card")) == 3
}

test "swapping a rival keeps the seed's cards and tune" {
  (usual, swapped) = (open_tab("/?seed=3"), open_tab("/?seed=3"))
  swapped.click("Swap Marzipan")
  for tab in [usual, swapped] { tab.click("Start the game") }
  expect swapped.texts(css(".trigger-card b")) == ["12", "19", "25"]
  expect swapped.texts(css(".roll h2")) == usual.texts(css(".roll h2"))
}

test "without a seed that makes sense, each visit has its own deal" {
  address = each("/", "/?seed=jack")
  var deals = Set<List<Text>>()
  for _ in 0..4 {
    tab = open_game_at(address)
    deals.add(tab.texts(css(".trigger-card b, .roll h2")))
  }

  expect deals.size == 4
}

test "the lobby explains calling, and says how readily each toy does it" {
  tab = open_tab("/")
  expect tab.texts(css(".lobby h2")).last() == "Call a bluff"
  for toy in ["Marzipan", "Baron Fox", "Captain Tin"] {
    expect tab.count(css(".introduction p"), showing: "call") == 2
    tab.click("Swap {toy}")
  }
}

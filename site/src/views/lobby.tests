import test_tabs { css, open_tab }

with test_tabs

test "a rival can be swapped for any toy that isn't already at the table" {
  tab = open_tab("/")
  names = css(".plate h2")
  expect tab.texts(names) == ["Marzipan", "Baron Fox"]
  tab.click("Swap Marzipan")
  expect tab.texts(names) == ["Captain Tin", "Baron Fox"]
  tab.click("Swap Baron Fox")
  expect tab.texts(names) == ["Captain Tin", "Dr. Hoot"]
  tab.click("Start the game")
  expect tab.texts(names) == ["Captain Tin", "Dr. Hoot", "You"] and tab.is_visible("Round 1 of 6")
}

test "the lobby explains calling, and says how readily each toy does it" {
  tab = open_tab("/")
  expect tab.texts(css(".lobby h2")).last() == "Call a bluff"
  for toy in ["Marzipan", "Baron Fox", "Captain Tin"] {
    expect tab.count(css(".introduction p"), showing: "call") == 2
    tab.click("Swap {toy}")
  }
}

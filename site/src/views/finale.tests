import test_tabs { BrowserTab, css, open_tab, role, wait }
import ../music/synthesizer { Speaker }
import ../page_helpers { Earplugs, heard, open_ordinary_game, play_early_card, scores }

with test_tabs, Speaker = Earplugs {}

// Returns each round's coins as the plates showed them, in the score sheet's order.
fn play_game(tab: BrowserTab, is_careful: Bool = true) -> List<List<Int>> {
  var rounds = List<List<Int>>()
  for round in 1..=6 {
    play_early_card(tab, is_careful: is_careful)
    pots = tab.texts(css(".pot")).map(text => text.to_int() else panic("a pot is a number"))
    rounds.push([pots[2], pots[0], pots[1]])
    tab.click(if round < 6 { "Next round" } else { "See who won" })
  }

  rounds
}

test "the score sheet adds up the six rounds, and the result is remembered once" {
  set_time_limit(120s)
  tab = open_ordinary_game()
  rounds = play_game(tab)
  (you, left, right) = (rounds.sum(r => r[0]), rounds.sum(r => r[1]), rounds.sum(r => r[2]))
  sheet = tab.texts(css(".finale tr"))
  expect sheet[0] == "Round You Marzipan Baron Fox" and sheet[7] == "Total {you} {left} {right}"
  for i, round in rounds {
    expect sheet[i + 1].contains("Pop!")
    expect sheet[i + 1].replace("Pop!", "0") == "{i + 1} {round[0]} {round[1]} {round[2]}"
  }

  expect you > max(left, right) and tab.is_visible(role(:heading, "You win!"))
  expect heard().last() is some(:fanfare)

  tab.resize(360, 700)
  expect not tab.overflows_horizontally(css(".finale, .finale :has(> table)"))

  tab.press("escape")
  tab.click("See who won")
  record = "You’ve won 1 of 1 game, and your best score is {you}."
  expect tab.is_visible(record)

  tab.click("Play again")
  expect tab.is_visible("Round 1 of 6") and scores(tab) == "0 0 0"
  expect tab.texts(css(".trigger-card b")) != ["12", "19", "25"]
  expect tab.texts(css(".habits b")).all(text => text == "untested")
  expect open_tab("/").is_visible(record)
}

test "a loss counts as a game, and leaves a better score standing" {
  set_time_limit(120s)
  tab = open_ordinary_game()
  tab.store(:local, "crank.career", `{"games":2,"wins":1,"best_score":300}`)
  _ = play_game(tab, is_careful: false)
  expect heard().last() is some(:lament)
  tab.click("Change rivals")
  expect tab.is_visible("You’ve won 1 of 3 games, and your best score is 300.")
  expect tab.is_visible("Swap Marzipan")
}

test "the verdict names every winner" {
  expect verdict(["Dr. Hoot"]) == "Dr. Hoot wins"
  expect verdict(["You", "Marzipan"]) == "You and Marzipan share the win"
  expect verdict(["You", "Marzipan", "Dr. Hoot"]) == "A three-way tie!"
}

// These play whole games on the page, and compare them with the same games played by the rules.
import test_tabs { BrowserTab, becomes_true, css, open_tab, wait }
import ./music/cues { Cue }
import ./music/synthesizer { Speaker }
import ./page_helpers {
  Earplugs, crank, heard, notes_played, open_game, open_ordinary_game, scores, wait_for_recap,
  wait_for_your_turn,
}
import ./rules/game { Game, Rivals }
import ./rules/helpers { play_round, usual_rivals }
import ./rules/round { Outcome }
import ./rules/scene { Scene, scene_of }
import ./rules/seats { Seat }

with test_tabs, Speaker = Earplugs {}

// How each round ends if you arm your middle card, and gasp after every three notes.
fn endings_for(seed: Int) -> List<Scene> {
  var game = Game(seed, usual_rivals)
  var endings = List<Scene>()
  for _ in 0..6 {
    game.next_round()
    play_round(edit game, :middle, 3, :gasp)
    endings.push(scene_of(game))
  }

  endings
}

fn outcome_of(ending: Scene) -> Outcome { ending.outcome else panic("the round was played out") }

// Makes your moves of that round, and leaves the rivals' to the page.
fn play_your_part(tab: BrowserTab, ending: Scene) {
  if ending.round_number > 1 { tab.click("Next round") }
  tab.click("Arm note {ending.your_cards.middle}")
  for turn in ending.board.stops.filter(turn => turn.seat == :you) {
    wait_for_your_turn(tab)
    crank(tab, turn.notes)
    tab.click("Gasp")
  }

  if ending.board.turn == :you {
    wait_for_your_turn(tab)
    crank(tab, ending.board.run)
  }

  wait_for_recap(tab)
}

// All that should be heard in that round, which tells the tune and how each turn ended.
fn sounds_of(ending: Scene) -> List<Cue> {
  tune = ending.tune
  var sounds: List<Cue> = [:latch]
  for i, pin in tune.pins[..ending.board.played] {
    sounds.push(:pluck(tune.pitch(pin.step), pin.bass.map(step => tune.pitch(step) - 12)))
    if i + 1 < ending.board.played
        and ending.board.calls().any(call => call.gasp.after + 4 == i + 1) {
      sounds.push(:coins)
    }

    if ending.board.stops.first_where(turn => turn.after == i + 1) is some(turn) {
      sounds.push(if turn.manner == :gasp { :gasp } else { :handover })
      if ending.board.call_of(turn) is not none { sounds.push(:call) }
    }
  }

  sounds.push(:pop)
  if outcome_of(ending).victim != :you { sounds.push(:coins) }
  sounds
}

test "each round plays its own tune, and the rivals call, crank and stop exactly as they planned" {
  set_time_limit(120s)

  // The second seed's composer repeats itself in round 3.
  seed = each(3, 28_580_747)
  tab = open_game(seed: seed)
  var sounds = List<Cue>()
  for ending in endings_for(seed) {
    play_your_part(tab, ending)
    sounds.append(sounds_of(ending))
    expect heard() == sounds
    expect tab.texts(css(".roll h2")) == [ending.tune.title]
    expect scores(tab) == "{ending.scores.left} {ending.scores.right} {ending.scores.you}"
  }
}

fn moves_shown(tab: BrowserTab) -> Int { tab.count(css(".played")) + tab.count(css(".slot.stop")) }

// Opens the rules for a while, reloads, or both, and expects to find everything as it was.
fn interrupt(tab: BrowserTab, count: Int) {
  table_top = css(".plate, .remark, .roll, .credibility")
  before = tab.texts(table_top)
  if count % 3 != 0 {
    tab.press("?")
    wait(5s)
  }

  if count % 3 == 1 { tab.press("escape") } else { tab.reload() }
  expect tab.texts(table_top) == before
}

test "a game that's interrupted after every move goes just as it would have, and counts once" {
  set_time_limit(120s)
  tab = open_ordinary_game()
  var sounds = List<Cue>()
  for ending in endings_for(3) {
    if ending.round_number > 1 { tab.click("Next round") }
    interrupt(tab, 0)
    tab.press("2")
    for move in 0..ending.board.played + ending.board.stops.size {
      interrupt(tab, move + ending.round_number)
      if tab.is_enabled("Crank") {
        stops =
          ending.board.stops.any(turn => turn.seat == :you and turn.after == notes_played(tab))
        tab.press(if stops { "g" } else { "c" })
      }

      expect becomes_true(5s, () => moves_shown(tab) == move + 1)
    }

    wait(2s)
    interrupt(tab, 2)
    sounds.append(sounds_of(ending))
    expect heard() == sounds
    expect scores(tab) == "{ending.scores.left} {ending.scores.right} {ending.scores.you}"
  }

  expect tab.is_visible("See who won")
  expect open_tab("/").is_visible("You’ve won 0 of 1 game, and your best score is 123.")
}

test "two tabs that play side by side both count, and a shared top score is a win" {
  set_time_limit(120s)
  (tied, lost) = (endings_for(526), endings_for(3))
  expect tied[5].leaders == [Seat.you, :left] and tied[5].scores.you == 165
  expect lost[5].leaders == [Seat.right] and lost[5].scores.you == 123
  (one, other) = (open_ordinary_game(seed: 526), open_ordinary_game(seed: 3))
  for i in 0..6 {
    play_your_part(one, tied[i])
    play_your_part(other, lost[i])
  }

  expect open_tab("/").is_visible("You’ve won 1 of 2 games, and your best score is 165.")
}

test "the score sheet names both players who share the win" {
  set_time_limit(120s)
  tab = open_game(seed: 526)
  for ending in endings_for(526) { play_your_part(tab, ending) }
  tab.click("See who won")
  expect tab.texts(css(".finale h2")) == ["You and Marzipan share the win"]
  expect tab.texts(css(".finale tr")).last() == "Total 165 165 103"
}

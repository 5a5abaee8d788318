import random
import test_tabs { BoundingBox, BrowserTab, css, open_blank_tab, open_tab, wait }
import ./music/synthesizer { Speaker }
import ./page_helpers {
  Earplugs, crank, open_at_his_gasp, open_game, open_kept_game, pots, repeat_turn, wait_for_recap,
  wait_for_your_turn,
}
import ./rules/helpers { first_moves, random_game }

with test_tabs, Speaker = Earplugs {}

fn expect_in_view(tab: BrowserTab, target: Str, height: Int) {
  box = tab.bounding_box(target)
  expect box.y >= 0.0 and box.y + box.height <= F64(height)
  expect not tab.overflows_horizontally(css("html, .plate, .desk button, .aside button, .roll"))
}

test "a round can be played without scrolling on a phone, a tablet and a laptop" {
  set_time_limit(120s)
  (width, height) = each((375, 720), (768, 1024), (1024, 700), (1366, 680))
  tab = open_tab("/?seed=3")
  tab.resize(width, height)
  tab.click("Start the game")
  wait(1s)
  expect_in_view(tab, "Arm note 12", height)
  tab.click("Arm note 12")
  expect_in_view(tab, "Gasp", height)
  crank(tab, 12)
  wait(3s)
  expect_in_view(tab, "Next round", height)
  expect_in_view(tab, "Mute", height)
}

test "the Gasp button doesn't cover your credibility in a window of half a screen" {
  tab = open_game()
  tab.resize(960, 800)
  tab.click("Arm note 12")
  expect not tab.bounding_box("Gasp").overlaps(tab.bounding_box(css(".credibility")))
}

// A layout is tightest just above a width at which the style sheets change it.
const widths = [320, 375, 480, 600, 601, 700, 900, 901, 1000, 1120, 1121, 1400, 1700]

fn expect_room_for_everything(tab: BrowserTab) {
  for width in widths {
    tab.resize(width, 920)
    wait(1s)
    parts =
      tab.bounding_boxes(css("button:not(.plate *), .plate, .roll, .prompt, .recap, .credibility"))
    for i, part in parts {
      expect part.x >= 0.0 and part.x + part.width <= F64(width)
      expect not parts[..i].any(other => other.overlaps(part))
    }

    expect not tab.overflows_horizontally(css(".plate, .desk button, .aside button, .roll"))
  }
}

test "at any width, nothing that you play by is covered or cut off" {
  set_time_limit(120s)
  tab = open_tab("/?seed=3")
  expect_room_for_everything(tab)
  tab.click("Start the game")
  expect_room_for_everything(tab)

  tab.click("Arm note 12")
  expect_room_for_everything(tab)

  // The Crank button's words are at their longest just before your own trigger.
  crank(tab, 11)
  expect_room_for_everything(tab)
  crank(tab, 1)
  wait(3s)
  expect_room_for_everything(tab)
}

// The box, both faces, everyone's coins, the notes and the buttons.
const essentials = ".music-box, .portrait, .coins, .slot, button"

fn expect_all_in_view(tab: BrowserTab, selector: Str, width: Int, height: Int) {
  for box in tab.bounding_boxes(css(selector)) {
    expect box.x >= 0.0 and box.x + box.width <= F64(width)
    expect box.y >= 0.0 and box.y + box.height <= F64(height)
  }
}

test "on a small phone, all that you play by is in view together" {
  set_time_limit(120s)
  (width, height) = each((844, 390), (360, 640))
  tab = open_tab("/?seed=41")
  tab.resize(width, height)
  tab.click("Start the game")
  wait(1s)
  expect_all_in_view(tab, essentials, width, height)
  tab.click("Arm note 30")
  crank(tab, 3)
  expect_all_in_view(tab, essentials, width, height)
  crank(tab, 13)
  wait(3s)
  expect tab.is_visible("Next round") and tab.count(css(".slot")) == 32
  expect_all_in_view(tab, essentials, width, height)
  tab.reload()
  expect tab.is_visible("Next round")
  expect_all_in_view(tab, essentials, width, height)
  expect_at_least(tab, ".music-box", 110.0, 130.0)
}

// If `main` is in view, there's nothing to scroll to.
fn expect_whole(tab: BrowserTab, selector: Str, width: Int, height: Int) {
  wait(1s)
  expect_all_in_view(tab, selector, width, height)
  expect_all_in_view(tab, "main", width, height)
  expect not tab.overflows_horizontally(css("html, .desk button, .aside button"))
}

test "in half of a laptop's screen, or a low window, each move of a round is in sight" {
  set_time_limit(120s)
  (width, height) = each(
    (683, 650),
    (800, 600),
    (768, 720),
    (900, 700),
    (601, 600),
    (1280, 600),
    (360, 640),
    (844, 390),
    (1280, 800),
  )
  tab = open_tab("/?seed=7")
  tab.set_frame_rate(4)
  tab.resize(width, height)
  tab.click("Start the game")
  expect tab.texts(css(".trigger-card b")) == ["12", "23", "24"]
  expect_whole(tab, ".trigger-card", width, height)
  tab.click("Arm note 24")
  expect_whole(tab, "#crank, .switches button", width, height)
  place = tab.bounding_box("Crank")
  for note in [23, 24] {
    tab.click("Switch to note {note}")
    expect_whole(tab, "#crank, .switches button", width, height)
    expect tab.bounding_box("Crank") == place
  }

  crank(tab, 3)
  tab.click("Stop")
  wait_for_your_turn(tab)
  expect_whole(tab, ".call, .call small", width, height)
  expect tab.texts(css(".call small")) == ["Take 31 coins · hunch: 16%"]
  tab.click("Call the bluff")
  crank(tab, 4)
  expect pots(tab) == "15 0 57"
  while tab.is_enabled("Crank") { crank(tab, 1) }
  wait_for_recap(tab)
  expect tab.is_visible("Next round")
  expect_whole(tab, ".recap, .aside button", width, height)
}

const phones = [(360, 640), (375, 667), (667, 375), (740, 360), (844, 390), (932, 430)]

fn expect_at_least(tab: BrowserTab, selector: Str, width: F64, height: F64) {
  for box in tab.bounding_boxes(css(selector)) {
    expect box.width >= width and box.height >= height
  }
}

fn expect_fit(tab: BrowserTab, width: Int, height: Int) {
  tab.resize(width, height)
  wait(1s)
  expect_all_in_view(tab, "main, {essentials}, .remark, .prompt, .no-call, .recap", width, height)

  // A remark's tail touches its speaker, so those two are each compared with the rest.
  for speaker in [".figure", ".remark"] {
    parts = tab.bounding_boxes(
      css("{speaker}, button, .plate, .handle, .roll, .prompt, .no-call, .recap, .credibility")
    )
    for i, part in parts { expect not parts[..i].any(other => other.overlaps(part)) }
  }

  expect not tab.overflows_horizontally(
    css("html, .plate, .roll, .desk button, .aside button, .recap li")
  )

  // Nothing is made to fit by shrinking it until it can't be read or pressed.
  expect_at_least(tab, ".music-box", 110.0, 130.0)
  expect_at_least(tab, ".portrait", 50.0, 50.0)
  expect_at_least(tab, "button", 32.0, 32.0)
  expect_at_least(tab, ".place, dt, dd", 0.0, 14.0)

  // The recap's words keep clear of the sides of their boxes.
  if not tab.is_visible(css(".recap")) { return }
  for seat in ["you", "left", "right"] {
    box = tab.bounding_box(css(".recap .seat-{seat}"))
    for words in tab.bounding_boxes(css(".recap .seat-{seat} > *")) {
      expect words.x >= box.x + 4.0 and words.x + words.width <= box.x + box.width - 4.0
    }
  }
}

// For each layout, the smallest window of at least 601 by 600 that gets it.
const tightest_windows = [
  (601, 600), (601, 681), (601, 901), (601, 1001), (901, 600), (901, 721), (901, 801), (1121, 600),
  (1121, 721), (1700, 920),
]

fn expect_fit_anywhere(tab: BrowserTab) {
  for (width, height) in phones.list() + tightest_windows.list() { expect_fit(tab, width, height) }
}

test "any moment of any game fits any window of at least 601 by 600" (seed: Int, choices: u32) {
  set_time_limit(120s)
  var rng = random.new(choices)
  game = random_game(seed, edit rng)

  // Most of a game is notes, so this usually goes back to the latest deal, offer or recap.
  moves = game.moves[..rng.between(0, game.moves.size)]
  moment = match rng.below(5) {
    0 => moves.find_last_where(move => move is :arm(_))
    1 => moves.find_last_where(move => move is :switch_card(_))
    2 => moves.find_last_where(move => move == :call(:you))
    3 => moves.find_last_where(move => move == :next_round)
    else => none
  }

  tab = open_kept_game(first_moves(game, moment else moves.size))
  tab.set_frame_rate(4)
  for spare in [200, 700] {
    expect_fit(tab, 601 + rng.below(spare * 2), 600 + rng.below(spare))
  }
}

test "on any phone or in any window, the wordiest rounds fit from the deal to the recap" {
  set_time_limit(120s)

  // These have the longest recaps of 60,000 deals, and the first has a long title too. In each,
  // both rivals are scared out of some coins. In the last, you call whenever you may.
  (seed, calls) = each((21968, false), (26519, false), (11494, true))
  tab = open_tab("/?seed={seed}")
  tab.set_frame_rate(4)
  tab.click("Swap Marzipan")
  tab.click("Start the game")
  expect_fit_anywhere(tab)
  tab.press("2")
  while not tab.is_visible(css(".recap")) {
    if tab.is_enabled("Crank") {
      if tab.is_visible("Stakes ×2") { expect_fit_anywhere(tab) }
      if calls and tab.is_visible(css(".call")) {
        for key in ["b", "c", "c", "c"] { tab.press(key) }
      }

      tab.press("c")
      tab.press("g")
    }

    wait(2s)
  }

  expect tab.has_text(css(".frights"), ", and Baron Fox out of")
  expect_fit_anywhere(tab)
}

test "on any phone or in any window, a call fits from the offer to the taking, as does one that's ruled out" {
  set_time_limit(120s)
  expect_fit_anywhere(open_at_his_gasp(1, 18))

  // This one ends just before your own trigger, which makes for the longest prompt.
  tab = open_at_his_gasp(219, 19)
  expect_fit_anywhere(tab)
  tab.click("Call the bluff")
  expect_fit_anywhere(tab)
  crank(tab, 4)
  expect_fit_anywhere(tab)
}

test "at any size, Call the bluff keeps clear of where Crank is, was and will be" {
  set_time_limit(120s)
  (width, height) =
    each((360, 640), (844, 390), (601, 600), (901, 600), (768, 1024), (960, 800), (1366, 680))
  tab = open_game(seed: 7)
  tab.resize(width, height)
  tab.click("Arm note 24")
  crank(tab, 3)
  tab.click("Stop")
  waiting = tab.bounding_box("Crank")
  wait_for_your_turn(tab)
  (call, offered) = (tab.bounding_box("Call the bluff"), tab.bounding_box("Crank"))

  // The stakes have just risen, and their badge swells past the roll's edge for a moment.
  wait(1s)
  expect_in_view(tab, "Call the bluff", height)
  crank(tab, 1)
  for box in [waiting, offered, tab.bounding_box("Crank")] {
    expect call.x >= box.x + box.width + 20.0 or call.y >= box.y + box.height + 20.0
  }
}

test "on any phone or in any window, a round fits with the offer of a switch" {
  set_time_limit(120s)
  tab = open_game()
  tab.click("Arm note 12")
  expect_fit_anywhere(tab)
  expect tab.is_visible("Switch to note 19") and tab.is_visible("Switch to note 25")
}

test "at any size, the offer of a switch keeps clear of Crank and the cards, and moves nothing" {
  set_time_limit(120s)
  tab = open_game()
  sizes = phones.list() + tightest_windows.list() + widths.map(width => (width, 920))

  // Only the words above Crank change with the first note, so the desk shows where it would be.
  choosing = boxes_at(tab, sizes, ".cards")
  tab.press("1")
  (offers, cranks) = (boxes_at(tab, sizes, ".switches"), boxes_at(tab, sizes, "#crank"))
  desks = boxes_at(tab, sizes, ".desk")
  tab.press("3")
  expect boxes_at(tab, sizes, "#crank") == cranks
  tab.press("c")
  expect boxes_at(tab, sizes, ".desk") == desks
  for i, offer in offers {
    expect not offer.overlaps(choosing[i])
    box = cranks[i]
    expect offer.x >= box.x + box.width + 20.0 or offer.y >= box.y + box.height + 20.0
  }
}

fn boxes_at(tab: BrowserTab, sizes: [(Int, Int)], selector: Str) -> List<BoundingBox> {
  var boxes = List<BoundingBox>()
  for (width, height) in sizes {
    tab.resize(width, height)
    boxes.push(tab.bounding_box(css(selector)))
  }

  boxes
}

test "the lobby shows its title and the box, however low the window" {
  (width, height) = each((844, 390), (360, 640), (1280, 500))
  tab = open_blank_tab()
  tab.resize(width, height)
  tab.visit("/")
  expect tab.is_visible(css(".music-box"))
  expect_at_least(tab, ".music-box", 110.0, 130.0)
  expect_at_least(tab, ".marquee h1", 0.0, 24.0)
}

test "on a small phone, the warning that a game can't be saved covers no button, coin or note" {
  (width, height) = each((844, 390), (360, 640))
  tab = open_game()
  tab.resize(width, height)
  tab.set_storage_full(true)
  tab.click("Arm note 12")
  wait(1s)
  expect_all_in_view(tab, ".toast", width, height)
  toast = tab.bounding_box(css(".toast"))
  parts = tab.bounding_boxes(css("button:not(.toast *), .coins, .slot"))
  expect not parts.any(part => part.overlaps(toast))
}

// How many rows these stand in.
fn rows_of(tab: BrowserTab, selector: Str) -> Int {
  Set.of(tab.bounding_boxes(css(selector)).map(box => box.y.to_fixed(0))).size
}

test "each size of window gets its own layout of the roll, the recap and your credibility" {
  set_time_limit(120s)
  tab = open_game(seed: 7)
  tab.set_frame_rate(4)
  tab.click("Arm note 23")
  repeat_turn(tab, "c c g")
  for (width, height, note_rows, has_legend, recap_rows, has_sentence) in [
    (1280, 800, 1, true, 1, true),
    (1280, 600, 1, true, 3, true),
    (900, 901, 2, true, 3, true),
    (768, 720, 2, true, 3, false),
    (683, 650, 1, true, 3, false),
    (844, 390, 1, false, 3, false),
    (360, 640, 2, false, 3, false),
  ] {
    tab.resize(width, height)
    wait(1s)
    expect rows_of(tab, ".slot") == note_rows and rows_of(tab, ".recap li") == recap_rows
    expect tab.is_visible(css(".legend")) == has_legend
    expect tab.is_visible(css(".credibility small")) == has_sentence
  }
}

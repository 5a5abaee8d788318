// What fits where. layout.css names the layouts and gives their thresholds.
import random
import test_tabs { BoundingBox, BrowserTab, css, open_blank_tab, open_tab, wait }
import ./music/synthesizer { Speaker }
import ./page_helpers {
  Earplugs, crank, open_at_his_gasp, open_game, open_kept_game, pots, press_all, repeat_turn,
  wait_for_recap, wait_for_your_turn,
}
import ./rules/helpers { first_moves, random_game }

with test_tabs, Speaker = Earplugs {}

const phones = [(360, 640), (375, 667), (667, 375), (740, 360), (844, 390), (932, 430)]

// For each layout, the smallest window of at least 601 by 600 that gets it.
const tightest_windows = [
  (601, 600), (601, 681), (601, 901), (601, 1001), (901, 600), (901, 721), (901, 801), (1121, 600),
  (1121, 721), (1700, 920),
]

const tight_sizes = phones.list() + tightest_windows.list()

// Tall windows, including those on both sides of a width at which the layout changes.
const widths = [320, 375, 480, 600, 601, 700, 900, 901, 1000, 1120, 1121, 1400, 1700]
const tall_windows = widths.map(width => (width, 920))

// A larger phone, a tablet, half of a screen and two laptops.
const common_windows = [(375, 720), (768, 1024), (960, 800), (1024, 700), (1366, 680)]

fn window(width: Int, height: Int) -> BoundingBox {
  BoundingBox { x: 0.0, y: 0.0, width: F64(width), height: F64(height) }
}

fn expect_inside(tab: BrowserTab, selector: Str, frame: BoundingBox) {
  for box in tab.bounding_boxes(css(selector)) {
    expect box.x >= frame.x and box.x + box.width <= frame.x + frame.width
    expect box.y >= frame.y and box.y + box.height <= frame.y + frame.height
  }
}

fn expect_apart(tab: BrowserTab, selector: Str) {
  parts = tab.bounding_boxes(css(selector))
  for i, part in parts { expect not parts[..i].any(other => other.overlaps(part)) }
}

fn expect_at_least(tab: BrowserTab, selector: Str, width: F64, height: F64) {
  for box in tab.bounding_boxes(css(selector)) {
    expect box.width >= width and box.height >= height
  }
}

// The parts of a round that mustn't cover each other.
const panels = "button, .plate, .handle, .roll, .prompt, .no-call, .recap, .credibility"

// All that "it fits" means, for any moment of a round.
fn expect_fit(tab: BrowserTab, width: Int, height: Int) {
  tab.resize(width, height)
  wait(1s)

  // If `main` is in the window, there's nothing to scroll to.
  details = ".music-box, .portrait, .remark, .coins, .slot, .call small"
  expect_inside(tab, "main, {panels}, {details}", window(width, height))

  // A remark's tail touches its speaker, so those two are each compared with the rest.
  for speaker in [".figure", ".remark"] { expect_apart(tab, "{speaker}, {panels}") }
  expect not tab.overflows_horizontally(
    css("html, .plate, .roll, .desk button, .aside button, .recap li")
  )

  // Nothing is made to fit by shrinking it until it can't be read or pressed.
  expect_at_least(tab, ".music-box", 110.0, 130.0)
  expect_at_least(tab, ".portrait", 50.0, 50.0)
  expect_at_least(tab, "button", 32.0, 32.0)
  expect_at_least(tab, ".place, dt, dd", 0.0, 14.0)

  // The recap's words keep clear of the sides of their boxes.
  if not tab.is_visible(css(".recap")) { return }
  for seat in ["you", "left", "right"] {
    box = tab.bounding_box(css(".recap .seat-{seat}"))
    for words in tab.bounding_boxes(css(".recap .seat-{seat} > *")) {
      expect words.x >= box.x + 4.0 and words.x + words.width <= box.x + box.width - 4.0
    }
  }
}

fn expect_fit_in_each(tab: BrowserTab, sizes: [(Int, Int)]) {
  for (width, height) in sizes { expect_fit(tab, width, height) }
}

test "a round fits at any width, from the deal and the offer of a switch to the recap" {
  set_time_limit(120s)
  sizes = each(tall_windows, common_windows.list(), tight_sizes)
  tab = open_game()
  tab.set_frame_rate(4)

  // A card lifts under the pointer, and its tilted corner then reaches the prompt's margin.
  tab.hover(css("h1"))
  expect_fit_in_each(tab, sizes)
  tab.click("Arm note 12")
  expect_fit_in_each(tab, sizes)
  expect tab.is_visible("Switch to note 19") and tab.is_visible("Switch to note 25")

  // The Crank button's words are at their longest just before your own trigger.
  crank(tab, 11)
  expect_fit_in_each(tab, sizes)
  crank(tab, 1)
  wait_for_recap(tab)
  expect_fit_in_each(tab, sizes)
  expect tab.is_visible("Next round")
}

test "each move of a round can be made on a phone, in half of a laptop's screen or in a low window" {
  set_time_limit(120s)
  (width, height) = each(
    (683, 650),
    (800, 600),
    (768, 720),
    (900, 700),
    (601, 600),
    (1280, 600),
    (360, 640),
    (844, 390),
    (1280, 800),
  )
  tab = open_game(seed: 7)
  tab.set_frame_rate(4)
  expect_fit(tab, width, height)
  expect tab.texts(css(".trigger-card b")) == ["12", "23", "24"]
  tab.click("Arm note 24")
  expect_fit(tab, width, height)
  place = tab.bounding_box("Crank")
  for note in [23, 24] {
    tab.click("Switch to note {note}")
    expect_fit(tab, width, height)
    expect tab.bounding_box("Crank") == place
  }

  crank(tab, 3)
  expect_fit(tab, width, height)
  tab.click("Stop")
  wait_for_your_turn(tab)
  expect_fit(tab, width, height)
  expect tab.texts(css(".call small")) == ["Take 31 coins · hunch: 16%"]
  tab.click("Call the bluff")
  crank(tab, 4)
  expect pots(tab) == "15 0 57"
  while tab.is_enabled("Crank") { crank(tab, 1) }
  wait_for_recap(tab)
  for is_reloaded in [false, true] {
    if is_reloaded { tab.reload() }
    expect_fit(tab, width, height)
    expect tab.is_visible("Next round") and tab.bounding_boxes(css(".slot")).size == 32
  }
}

test "any moment of any game fits any window of at least 601 by 600" (seed: Int, choices: u32) {
  set_time_limit(120s)
  var rng = random.new(choices)
  game = random_game(seed, edit rng)

  // Most of a game is notes, so this usually goes back to the latest deal, offer or recap.
  moves = game.moves[..rng.between(0, game.moves.size)]
  moment = match rng.below(5) {
    0 => moves.find_last_where(move => move is :arm(_))
    1 => moves.find_last_where(move => move is :switch_card(_))
    2 => moves.find_last_where(move => move == :call(:you))
    3 => moves.find_last_where(move => move == :next_round)
    else => none
  }

  tab = open_kept_game(first_moves(game, moment else moves.size))
  tab.set_frame_rate(4)
  for spare in [200, 700] {
    expect_fit(tab, 601 + rng.below(spare * 2), 600 + rng.below(spare))
  }
}

test "on any phone or in any window, the wordiest rounds fit from the deal to the recap" {
  set_time_limit(120s)

  // These have the longest recaps of 60,000 deals, and the first has a long title too. In each,
  // both rivals are scared out of some coins. In the last, you call whenever you may.
  (seed, calls) = each((21968, false), (26519, false), (11494, true))
  tab = open_game(seed: seed, swapping: ["Marzipan"])
  tab.set_frame_rate(4)
  expect_fit_in_each(tab, tight_sizes)
  tab.press("2")
  while not tab.is_visible(css(".recap")) {
    if tab.is_enabled("Crank") {
      if tab.is_visible("Stakes ×2") { expect_fit_in_each(tab, tight_sizes) }
      if calls and tab.is_visible(css(".call")) { press_all(tab, "b c c c") }

      tab.press("c")
      tab.press("g")
    }

    wait(2s)
  }

  expect tab.has_text(css(".frights"), ", and Baron Fox out of")
  expect_fit_in_each(tab, tight_sizes)
}

test "on any phone or in any window, a call fits from the offer to the taking, as does one that's ruled out" {
  set_time_limit(120s)
  expect_fit_in_each(open_at_his_gasp(1, 18), tight_sizes)

  // This one ends just before your own trigger, which makes for the longest prompt.
  tab = open_at_his_gasp(219, 19)
  expect_fit_in_each(tab, tight_sizes)
  tab.click("Call the bluff")
  expect_fit_in_each(tab, tight_sizes)
  crank(tab, 4)
  expect_fit_in_each(tab, tight_sizes)
}

// How many rows these stand in.
fn rows_of(tab: BrowserTab, selector: Str) -> Int {
  Set.of(tab.bounding_boxes(css(selector)).map(box => box.y.to_fixed(0))).size
}

test "each size of window gets its own layout of the roll, the recap and your credibility" {
  set_time_limit(120s)
  tab = open_game(seed: 7)
  tab.set_frame_rate(4)
  tab.click("Arm note 23")
  repeat_turn(tab, "c c g")
  for (width, height, note_rows, has_legend, recap_rows, has_sentence) in [
    (1280, 800, 1, true, 1, true),
    (1280, 600, 1, true, 3, true),
    (900, 901, 2, true, 3, true),
    (768, 720, 2, true, 3, false),
    (683, 650, 1, true, 3, false),
    (844, 390, 1, false, 3, false),
    (360, 640, 2, false, 3, false),
  ] {
    tab.resize(width, height)
    wait(1s)
    expect rows_of(tab, ".slot") == note_rows and rows_of(tab, ".recap li") == recap_rows
    expect tab.is_visible(css(".legend")) == has_legend
    expect tab.is_visible(css(".credibility small")) == has_sentence
  }
}

fn is_well_clear_of(offer: BoundingBox, button: BoundingBox) -> Bool {
  offer.x >= button.x + button.width + 20.0 or offer.y >= button.y + button.height + 20.0
}

test "at any size, Call the bluff keeps clear of where Crank is, was and will be" {
  set_time_limit(120s)
  (width, height) =
    each((360, 640), (844, 390), (601, 600), (901, 600), (768, 1024), (960, 800), (1366, 680))
  tab = open_game(seed: 7)
  tab.resize(width, height)
  tab.click("Arm note 24")
  crank(tab, 3)
  tab.click("Stop")
  waiting = tab.bounding_box("Crank")
  wait_for_your_turn(tab)
  (call, offered) = (tab.bounding_box("Call the bluff"), tab.bounding_box("Crank"))
  expect_fit(tab, width, height)
  crank(tab, 1)
  for box in [waiting, offered, tab.bounding_box("Crank")] { expect is_well_clear_of(call, box) }
}

test "at any size, the offer of a switch keeps clear of Crank and the cards, and moves nothing" {
  set_time_limit(120s)
  tab = open_game()
  sizes = tight_sizes + tall_windows

  // Only the words above Crank change with the first note, so the desk shows where it would be.
  choosing = boxes_at(tab, sizes, ".cards")
  tab.press("1")
  (offers, cranks) = (boxes_at(tab, sizes, ".switches"), boxes_at(tab, sizes, "#crank"))
  desks = boxes_at(tab, sizes, ".desk")
  tab.press("3")
  expect boxes_at(tab, sizes, "#crank") == cranks
  tab.press("c")
  expect boxes_at(tab, sizes, ".desk") == desks
  for i, offer in offers {
    expect not offer.overlaps(choosing[i]) and is_well_clear_of(offer, cranks[i])
  }
}

fn boxes_at(tab: BrowserTab, sizes: [(Int, Int)], selector: Str) -> List<BoundingBox> {
  var boxes = List<BoundingBox>()
  for (width, height) in sizes {
    tab.resize(width, height)
    boxes.push(tab.bounding_box(css(selector)))
  }

  boxes
}

test "on a small phone, the warning that a game can't be saved covers no button, coin or note" {
  (width, height) = each((844, 390), (360, 640))
  tab = open_game()
  tab.resize(width, height)
  tab.set_storage_full(true)
  tab.click("Arm note 12")
  wait(1s)
  expect_inside(tab, ".toast", window(width, height))
  toast = tab.bounding_box(css(".toast"))
  parts = tab.bounding_boxes(css("button:not(.toast *), .coins, .slot"))
  expect not parts.any(part => part.overlaps(toast))
}

test "at any width, nothing in the lobby is covered or cut off" {
  set_time_limit(120s)
  tab = open_tab("/?seed=3")
  tab.set_frame_rate(4)
  parts = "button:not(.plate *), .plate"
  for (width, height) in tall_windows {
    tab.resize(width, height)
    wait(1s)

    // The lobby may scroll, so it only has to fit the window's width.
    page = tab.bounding_box(css("main"))
    expect_inside(tab, parts, BoundingBox { ..page, x: 0.0, width: F64(width) })
    expect_apart(tab, parts)
    expect not tab.overflows_horizontally(css(".plate"))
  }
}

test "the lobby shows its title and the box, however low the window" {
  (width, height) = each((844, 390), (360, 640), (1280, 500))
  tab = open_blank_tab()
  tab.resize(width, height)
  tab.visit("/")
  expect tab.is_visible(css(".music-box"))
  expect_at_least(tab, ".music-box", 110.0, 130.0)
  expect_at_least(tab, ".marquee h1", 0.0, 24.0)
}

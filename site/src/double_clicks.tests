// The first half of a double click changes what's on the page, and the second lands on whatever is
// there by then.
import test_tabs { BrowserTab, css, open_tab, wait }
import ./music/synthesizer { Speaker }
import ./page_helpers { Earplugs, notes_played, open_game }

with test_tabs, Speaker = Earplugs {}

fn armed(tab: BrowserTab) -> Text { tab.texts(css(".slot:has(.armed) .place")).join(" ") }

test "after a double click on a card, Enter and Space crank" {
  set_time_limit(120s)
  (width, height) = each((1280, 800), (360, 640), (844, 390))
  note = each("12", "19", "25")
  tab = open_game()
  tab.resize(width, height)
  wait(1s)

  // Measuring moves the test to Chromium, where a click lands on whatever is at its point.
  expect tab.bounding_box("Arm note {note}").height > 0.0
  tab.double_click("Arm note {note}")
  expect armed(tab) == note and notes_played(tab) == 0 and tab.is_focused("Crank")
  for i, key in ["enter", "space"] {
    tab.press(key)
    expect notes_played(tab) == i + 1
  }
}

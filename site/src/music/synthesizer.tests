import test_tabs { css, wait }
import ../page_helpers { crank, open_game }

// If Web Audio refused a call, the handler would panic and fail this test.
test "the real synthesizer plays a round through" with test_tabs {
  tab = open_game()
  tab.click("Arm note 12")
  crank(tab, 11)
  tab.click("Gasp")
  wait(5s)
  expect tab.is_visible(css(".recap"))
}

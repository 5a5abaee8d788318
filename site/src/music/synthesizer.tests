import test_tabs { css, wait }
import ../page_helpers {
  crank, expect_deal_41_to_come_round, open_deal_41_after_three_notes, open_game,
}

// If Web Audio refused a call, the handler would panic and fail this test.
test "the real synthesizer plays a round through" with test_tabs {
  tab = open_game()
  tab.click("Arm note 12")
  crank(tab, 11)
  tab.click("Gasp")
  wait(5s)
  expect tab.is_visible(css(".recap"))
}

test "the real synthesizer lets a rival play on after a reload" with test_tabs {
  set_time_limit(120s)
  tab = open_deal_41_after_three_notes()
  tab.set_frame_rate(4)
  tab.click("Stop")
  tab.reload()
  wait(15s)
  expect_deal_41_to_come_round(tab)
}

// The whole page, with its real speaker.
import test_tabs { open_tab }

with test_tabs

test "pressing things at random never breaks the page" {
  set_time_limit(120s)
  tab = open_tab("/")
  tab.set_frame_rate(10)
  tab.run_random_steps(60)
}

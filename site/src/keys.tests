// Keys that have to do nothing. What the others do is tested with each move.
import test_tabs { open_tab, wait }
import ./player { Earplugs, tally }
import ./sound { Speaker }

with test_tabs, Speaker = Earplugs {}

test "a key that's held down flips only once" {
  tab = open_tab("/")
  key = each("space", "enter")
  tab.click("Start")
  wait(1s)
  tab.key_down(key)
  wait(1s)
  tab.key_repeat(key)
  wait(1s)
  tab.key_up(key)
  wait(1s)
  expect tally(tab)[2] == 1
}

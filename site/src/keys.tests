// When a key is ignored. What each key does is tested with the move that it makes.
import test_tabs { open_tab, wait }
import ./player { Earplugs, lay_sheets, peels_left, speed, start, tally }
import ./sound { Speaker }

with test_tabs, Speaker = Earplugs {}

test "a key that's held down flips only once" {
  tab = open_tab("/")
  key = each("space", "enter")
  tab.click("Start")
  wait(1s)
  tab.key_down(key)
  wait(1s)
  tab.key_repeat(key)
  wait(1s)
  tab.key_up(key)
  wait(1s)
  expect tally(tab)[2] == 1
}

test "Backspace with Ctrl, Alt or Meta peels nothing" {
  tab = open_tab("/")
  start(tab)
  lay_sheets(tab, 1)
  wait(1s)
  for key in ["ctrl+backspace", "alt+backspace", "meta+backspace"] { tab.press(key) }

  expect (speed(tab), tally(tab), peels_left(tab)) == (3.0, [81, 0, 1], 3)
  tab.press("backspace")
  expect peels_left(tab) == 2
}

test "Enter still works the other buttons just after a peel" {
  tab = open_tab("/")
  start(tab)
  lay_sheets(tab, 1)
  tab.press("backspace")
  tab.press_in("Mute", "enter")
  expect peels_left(tab) == 2 and tab.attribute("Mute", "aria-pressed") == "true"
}

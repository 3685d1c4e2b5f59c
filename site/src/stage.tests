// Touches on the wall. These need a real browser, which takes a pinch or a swipe over for itself.
import test_tabs { BrowserTab, css, open_blank_tab, wait }
import ./player { Earplugs, right_hinge, slide_to, speed, tally }
import ./sound { Speaker }

with test_tabs, Speaker = Earplugs {}

const wall = css(".stage")

fn open_phone() -> BrowserTab {
  tab = open_blank_tab()
  tab.add_touch_screen()
  tab.resize(320, 568)
  tab.visit("/")
  tab.set_frame_rate(10)
  tab
}

fn start(tab: BrowserTab) {
  tab.tap("Start")
  wait(600ms)
}

fn pinch(tab: BrowserTab, spread: F64 = 50.0, first_up: Int = 1) {
  tab.finger_down(wall, 120.0, 150.0)
  wait(40ms)
  tab.finger_down(wall, 180.0, 150.0, finger: 2)
  if spread > 0.0 {
    tab.finger_move(wall, 120.0 - spread, 150.0)
    tab.finger_move(wall, 180.0 + spread, 150.0, finger: 2)
  }

  tab.finger_up(finger: first_up)
  tab.finger_up(finger: 3 - first_up)
}

fn swipe(tab: BrowserTab) {
  tab.finger_down(wall, 150.0, 250.0)
  tab.finger_move(wall, 150.0, 90.0)
  tab.finger_up()
}

test "a pinch lays no tiles, whether or not the fingers move and whichever lifts first" {
  set_time_limit(120s)
  tab = open_phone()
  start(tab)
  slide_to(tab, right_hinge(tab) + 2)
  pinch(tab, spread: each(50.0, 0.0), first_up: each(1, 2))
  expect (speed(tab), tally(tab)) == (3.0, [108, 0, 0])
}

test "a swipe scrolls the page, and lays no tiles" {
  set_time_limit(120s)
  tab = open_phone()
  start(tab)
  slide_to(tab, right_hinge(tab) + 2)
  top = tab.bounding_box(wall).y
  swipe(tab)
  expect (speed(tab), tally(tab)) == (3.0, [108, 0, 0])
  expect tab.bounding_box(wall).y < top - 100.0
}

test "a pinch and a swipe don't start or resume a game, and a tap then does" {
  set_time_limit(120s)
  tab = open_phone()
  button = each("Start", "Resume")
  if button == "Resume" {
    start(tab)
    tab.tap("Pause")
  }

  pinch(tab)
  swipe(tab)
  expect tab.is_visible(button)
  tab.finger_down(wall, 150.0, 250.0)
  tab.finger_up()
  expect (speed(tab), tally(tab)) == (3.0, [108, 0, 0])
}

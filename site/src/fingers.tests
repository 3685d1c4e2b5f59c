// Fingers on the wall and the main button. These need a real browser, which takes a pinch or a
// swipe over for itself.
import test_tabs { BrowserTab, wait }
import ./eyes { shapes_in }
import ./player {
  Earplugs, lay_scraps, lay_sheets, main_button, open_phone, position, right_hinge, slide_to, speed,
  start, tally, wall,
}
import ./sound { Speaker }

with test_tabs, Speaker = Earplugs {}

fn pinch(tab: BrowserTab, spread: F64 = 50.0, first_up: Int = 1) {
  tab.finger_down(wall, 120.0, 150.0)
  wait(40ms)
  tab.finger_down(wall, 180.0, 150.0, finger: 2)
  if spread > 0.0 {
    tab.finger_move(wall, 120.0 - spread, 150.0)
    tab.finger_move(wall, 180.0 + spread, 150.0, finger: 2)
  }

  tab.finger_up(finger: first_up)
  tab.finger_up(finger: 3 - first_up)
}

fn swipe(tab: BrowserTab) {
  tab.finger_down(wall, 150.0, 250.0)
  tab.finger_move(wall, 150.0, 90.0)
  tab.finger_up()
}

fn swipe_from_button(tab: BrowserTab) {
  tab.finger_down(main_button, 40.0, 20.0)
  tab.finger_move(main_button, 40.0, -140.0)
  tab.finger_up()
}

test "a pinch lays no tiles, whether or not the fingers move and whichever lifts first" {
  set_time_limit(120s)
  tab = open_phone()
  start(tab, by_touch: true)
  slide_to(tab, right_hinge(tab) + 2)
  pinch(tab, spread: each(50.0, 0.0), first_up: each(1, 2))
  expect (speed(tab), tally(tab)) == (3.0, [108, 0, 0])
}

test "a swipe scrolls the page, and lays no tiles" {
  set_time_limit(120s)
  tab = open_phone()
  start(tab, by_touch: true)
  slide_to(tab, right_hinge(tab) + 2)
  top = tab.bounding_box(wall).y
  swipe(tab)
  expect (speed(tab), tally(tab)) == (3.0, [108, 0, 0])
  expect tab.bounding_box(wall).y < top - 100.0
}

test "a pinch and a swipe don't start or resume a game, and a tap then does" {
  set_time_limit(120s)
  tab = open_phone()
  button = each("Start", "Resume")
  if button == "Resume" {
    start(tab, by_touch: true)
    tab.tap("Pause")
  }

  pinch(tab)
  swipe(tab)
  expect tab.is_visible(button)
  tab.finger_down(wall, 150.0, 250.0)
  tab.finger_up()
  expect (speed(tab), tally(tab)) == (3.0, [108, 0, 0])
}

test "a slow tap on the fastest wall flips on the joint where the finger landed" {
  set_time_limit(120s)
  (target, x, y) = each((wall, 150.0, 150.0), (main_button, 40.0, 20.0))
  tab = open_phone()
  tab.tap("Antioch")
  left = tally(tab)[0] - shapes_in(tab, ".sheet", rows: 6).size
  start(tab, by_touch: true)
  slide_to(tab, right_hinge(tab, rows: 6), rows: 6)
  tab.finger_down(target, x, y)
  wait(300ms)
  tab.finger_up()
  wait(1s)
  expect tally(tab) == [left, 0, 1]
}

test "a tap that wobbles flips on time, while another finger holds Hurry" {
  set_time_limit(120s)
  (target, x, y) = each((wall, 150.0, 150.0), (main_button, 40.0, 20.0))
  tab = open_phone()
  start(tab, by_touch: true)
  tab.finger_down("Hurry", 20.0, 20.0, finger: 2)
  slide_to(tab, right_hinge(tab))
  tab.finger_down(target, x, y)
  tab.finger_move(target, x, y - 4.0)
  wait(300ms)
  tab.finger_up()
  wait(2s)
  expect (speed(tab), tally(tab)) == (9.0, [81, 0, 1])
}

test "a finger that shifts on Hurry, before a tap or during it, doesn't count against the tap" {
  (x, y) = each((45.0, 15.0), (20.0, 40.0))
  is_before = each(true, false)
  tab = open_phone()
  start(tab, by_touch: true)
  tab.finger_down("Hurry", 20.0, 15.0, finger: 2)
  if is_before { tab.finger_move("Hurry", x, y, finger: 2) }
  tab.finger_down(wall, 150.0, 150.0)
  if not is_before { tab.finger_move("Hurry", x, y, finger: 2) }
  tab.finger_up()
  wait(2s)
  expect (tally(tab)[2], speed(tab)) == (1, 9.0)
}

test "a finger that rests holds the sheet for half a second, and makes no flip" {
  tab = open_phone()
  start(tab, by_touch: true)
  landed_at = position(tab)
  tab.finger_down(wall, 150.0, 150.0)
  wait(500ms)
  expect position(tab) == landed_at
  wait(1500ms)
  expect (position(tab) - landed_at - 4.5).abs() < 0.01
  tab.finger_up()
  expect (speed(tab), tally(tab)) == (3.0, [108, 0, 0])
}

test "an interrupted touch makes no flip, and the next tap makes one" {
  tab = open_phone()
  start(tab, by_touch: true)
  tab.finger_down(wall, 150.0, 150.0)
  wait(100ms)
  tab.cancel_touch()
  expect (speed(tab), tally(tab)) == (3.0, [108, 0, 0])
  tab.tap(wall)
  wait(1s)
  expect tally(tab)[2] == 1
}

test "a game that's paused under a finger stays paused when it lifts" {
  tab = open_phone()
  start(tab, by_touch: true)
  tab.finger_down(wall, 150.0, 150.0)
  tab.press("escape")
  wait(200ms)
  tab.finger_up()
  expect (speed(tab), tally(tab)) == (0.0, [108, 0, 0])
  tab.tap("Resume")
  expect (speed(tab), tally(tab)) == (3.0, [108, 0, 0])
}

test "a game that's started or resumed under a finger slides at once, and the lift doesn't flip" {
  tab = open_phone()
  if each(false, true) {
    start(tab, by_touch: true)
    tab.press("escape")
  }

  landed_at = position(tab)
  tab.finger_down(wall, 150.0, 150.0)
  tab.press("space")
  wait(450ms)
  expect position(tab) > landed_at
  tab.finger_up()
  expect (speed(tab), tally(tab)) == (3.0, [108, 0, 0])
}

test "a sheet that's flipped under a finger lands at once, and only once" {
  tab = open_phone()
  start(tab, by_touch: true)
  tab.finger_down(wall, 150.0, 150.0)
  if each(false, true) {
    tab.press("space")
  } else {
    tab.hover("Flip")
    tab.pointer_down()
  }

  wait(400ms)
  expect tally(tab)[2] == 1
  tab.finger_up()
  wait(2s)
  expect (speed(tab), tally(tab)[2]) == (3.0, 1)
}

test "a wall that's chosen under a finger still waits for Start when it lifts" {
  tab = open_phone()
  if each(false, true) { start(tab, by_touch: true) }
  tab.finger_down(wall, 150.0, 150.0)
  tab.press_in("Knossos", "enter")
  tab.finger_up()
  expect tab.is_visible("Chevrons") and tab.is_visible("Start")
}

test "a finger that lifts behind a dialog doesn't resume the game, or spoil the next tap" {
  tab = open_phone()
  start(tab, by_touch: true)
  tab.press("space")
  wait(2s)
  tab.press("escape")
  tab.finger_down(wall, 150.0, 150.0)
  tab.press_in("Start over", "enter")
  tab.finger_up()
  tab.tap("Keep working")
  expect tab.is_visible("Resume")
  tab.tap(wall)
  expect (speed(tab), tally(tab)[2]) == (3.0, 1)
}

test "a finger that lands during a flip is ignored, but one that lands just after it taps" {
  (delay, flips) = each((600ms, 1), (1s, 2))
  tab = open_phone()
  start(tab, by_touch: true)
  tab.press("space")
  wait(delay)
  tab.finger_down(wall, 150.0, 150.0)
  wait(400ms)
  tab.finger_up()
  wait(2s)
  expect tally(tab)[2] == flips
}

test "the second of two quick taps that start a game doesn't hold the sheet, or flip it" {
  tab = open_phone()
  tab.tap(wall)
  wait(200ms)
  landed_at = position(tab)
  tab.finger_down(wall, 150.0, 150.0)
  wait(400ms)
  expect (position(tab) - landed_at - 1.2).abs() < 0.01
  tab.finger_up()
  expect (speed(tab), tally(tab)) == (3.0, [108, 0, 0])
}

test "a swipe from Flip scrolls the page, and lays no tiles" {
  set_time_limit(120s)
  tab = open_phone(width: 390, height: 664)
  start(tab, by_touch: true)
  slide_to(tab, right_hinge(tab) + 1)
  top = tab.bounding_box(wall).y
  swipe_from_button(tab)
  expect (speed(tab), tally(tab)) == (3.0, [108, 0, 0])
  expect tab.bounding_box(wall).y < top - 100.0
}

test "a finger on Flip and one on the wall lay no tiles, whichever lands or lifts first" {
  set_time_limit(120s)
  (first, second) = each((main_button, wall), (wall, main_button))
  first_up = each(1, 2)
  tab = open_phone(width: 390, height: 664)
  start(tab, by_touch: true)
  slide_to(tab, right_hinge(tab) + 1)
  tab.finger_down(first, 150.0, 30.0)
  wait(40ms)
  tab.finger_down(second, 150.0, 30.0, finger: 2)
  tab.finger_up(finger: first_up)
  tab.finger_up(finger: 3 - first_up)
  expect (speed(tab), tally(tab)) == (3.0, [108, 0, 0])
}

test "a swipe from Start, Resume or Let it set leaves that button saying what it said" {
  set_time_limit(240s)
  tab = open_phone(width: 390, height: 664)
  button = each("Start", "Resume", "Let it set")
  if button == "Resume" {
    start(tab, by_touch: true)
    tab.tap("Pause")
  } else if button == "Let it set" {
    _ = lay_scraps(tab)
    wait(1s)
  }

  swipe_from_button(tab)
  wait(1s)
  expect tab.texts(main_button) == [button]
}

test "a finger that's on Flip as the verdict takes its place doesn't spoil the next wall's taps" {
  set_time_limit(240s)
  tab = open_phone()
  start(tab, by_touch: true)
  lay_sheets(tab, 3)
  slide_to(tab, right_hinge(tab))
  tab.press("space")
  wait(600ms)
  tab.finger_down(main_button, 40.0, 20.0)
  wait(400ms)
  tab.finger_up()
  wait(1s)
  tab.tap("Play again")
  start(tab, by_touch: true)
  tab.tap(wall)
  wait(1s)
  expect tally(tab)[2] == 1
}

test "a finger that stays on the wall from one game into the next still counts against a tap" {
  set_time_limit(240s)
  tab = open_phone(width: 390, height: 664)
  start(tab, by_touch: true)
  lay_sheets(tab, 3)
  slide_to(tab, right_hinge(tab))
  tab.press("space")
  wait(400ms)
  tab.finger_down(wall, 150.0, 150.0)
  wait(2s)
  expect tab.is_visible("Flawless!")
  tab.press_in("Play again", "enter")

  tab.finger_down(main_button, 40.0, 20.0, finger: 2)
  tab.finger_up(finger: 2)
  expect tab.texts(main_button) == ["Start"]
  tab.finger_up()
  expect tab.texts(main_button) == ["Start"]
  tab.tap("Start")
  expect (speed(tab), tally(tab)) == (3.0, [108, 0, 0])
}

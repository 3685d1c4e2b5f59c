// How fast the sheet slides: hurried, slowed by the turtle, or paused.
import test_tabs { css, open_tab, wait }
import ./player { Earplugs, position, right_hinge, slide_to, speed, start, tally, wall }
import ./sound { Speaker }

with test_tabs, Speaker = Earplugs {}

test "the sheet waits for Start, and then slides at the wall's pace" {
  tab = open_tab("/")
  wait(1s)
  expect position(tab) == 0.0
  tab.click("Start")
  wait(2s)
  expect 5.8 < position(tab) < 6.2
}

test "the fastest wall offers every joint, hurried or not, even at two frames a second" {
  tab = open_tab("/")
  tab.set_frame_rate(2)
  tab.click("Antioch")
  tab.click("Start")
  if each(false, true) { tab.key_down("right") }
  var joint = 0.0
  for _ in 0..20 {
    wait(500ms)
    next = position(tab, rows: 6).round()
    expect next == joint or next == joint + 1.0
    joint = next
  }

  expect joint >= 12.0
}

test "the sheet hurries only while the arrow key is held" {
  tab = open_tab("/")
  tab.click("Start")
  tab.key_down("right")
  expect speed(tab) == 9.0
  tab.key_up("right")
  expect speed(tab) == 3.0
}

test "a hurry ends when the finger is lifted or the touch is interrupted" {
  tab = open_tab("/")
  tab.click("Start")
  tab.finger_down("Hurry", 20.0, 20.0)
  expect speed(tab) == 9.0
  if each(true, false) { tab.finger_up() } else { tab.cancel_touch() }
  expect speed(tab) == 3.0
}

test "Enter on Hurry turns it on, and Enter again turns it off" {
  tab = open_tab("/")
  start(tab)
  tab.press_in("Hurry", "enter")
  for _ in 0..2 { expect speed(tab) == 9.0 }

  tab.press("enter")
  expect (speed(tab), tally(tab)) == (3.0, [108, 0, 0])
}

test "the turtle's slow sheet can be hurried too" {
  tab = open_tab("/")
  start(tab)
  tab.click("Slow and guided")
  expect speed(tab) == 2.0
  tab.key_down("right")
  expect speed(tab) == 6.0
}

test "a mouse that goes down on Hurry hurries until it's let go on the wall, and doesn't flip" {
  set_time_limit(120s)
  tab = open_tab("/")
  start(tab)
  tab.hover("Hurry")
  tab.pointer_down()
  tab.hover(wall)
  expect speed(tab) == 9.0
  tab.pointer_up()
  expect (speed(tab), tally(tab)) == (3.0, [108, 0, 0])
}

test "a later wall is slow and guided only if that's chosen, and the choice is remembered" {
  tab = open_tab("/")
  tab.click("Antioch")
  tab.click("Start")
  expect speed(tab, rows: 6) == 7.0 and tab.count(css(".guide")) == 0
  tab.click("Slow and guided")
  expect speed(tab, rows: 6) == 2.0 and tab.count(css(".guide")) == 1

  // The button still has the focus, but during play Space is for flipping.
  tab.press("space")
  wait(1s)
  expect tally(tab)[2] == 1
  tab.reload()
  expect tab.attribute("Slow and guided", "aria-pressed") == "true"
}

test "a pause stops the sheet and any hurry, and Space resumes without flipping" {
  tab = open_tab("/")
  tab.click("Start")
  tab.key_down("right")
  match each(0..3) {
    0 => tab.click("Pause")
    1 => tab.press("escape")
    else => {
      tab.hide()
      tab.show()
    }
  }

  expect speed(tab) == 0.0 and tab.is_focused("Resume")
  tab.press("space")
  expect speed(tab) == 3.0 and tally(tab)[2] == 0
}

test "a flip that's paused in midair lands once, after the pause" {
  tab = open_tab("/")
  tab.click("Start")
  slide_to(tab, right_hinge(tab))
  tab.press("space")
  wait(100ms)
  tab.press("escape")
  wait(5s)
  expect tally(tab) == [108, 0, 0]
  tab.click("Resume")
  wait(2s)
  expect tally(tab) == [81, 0, 1]
}

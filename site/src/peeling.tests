// Peeling a wet flip back off, as a player does it.
import test_tabs { BrowserTab, css, open_tab, role, wait }
import ./eyes { Seen, shapes_in }
import ./player {
  Earplugs, finish_blindly, finish_perfectly, flip_at, flip_late, lay_sheets, main_button,
  open_phone, peel_button, peels_left, position, right_hinge, slide_to, speed, start, tally, wall,
}
import ./sound { Speaker }

with test_tabs, Speaker = Earplugs {}

// The wall's tiles, its dabs and the sheet in hand.
fn picture(tab: BrowserTab) -> List<List<Seen>> {
  [".wall .laid", ".wall .sketch", ".sheet"].map(group => shapes_in(tab, group))
}

// Only a real browser moves the focus by itself, and asking where something is takes a test there.
fn move_to_chromium(tab: BrowserTab) { _ = tab.bounding_box(peel_button) }

test "a late flip is peeled off, and the border is then made perfect with Space alone" {
  set_time_limit(120s)
  tab = open_tab("/")
  start(tab)
  dealt = picture(tab)
  expect tab.is_disabled(peel_button) and peels_left(tab) == 3
  _ = flip_late(tab)
  expect tab.is_visible("23 tiles stuck, 7 wrong. 4 ride back.")
  wait(10s)
  expect tab.count(css(".fresh:not(.fading)")) == 1

  tab.click(peel_button)
  expect picture(tab) == dealt and tab.count(css(".cross, .wet")) == 0
  expect tally(tab) == [108, 0, 1] and peels_left(tab) == 2
  expect tab.texts(role(:status)) == ["23 tiles peeled off. 2 peels left."]
  expect tab.is_disabled(peel_button) and tab.is_focused("Flip")

  finish_perfectly(tab)
  expect tab.texts(role(:status)) == ["All 108 tiles are right, in 5 flips and 1 peel."]
  expect tab.count(css(".verdict .earned")) == 3 and not tab.is_visible("Sure hand")

  // A finished border has set.
  tab.press("backspace")
  expect shapes_in(tab, ".wall .laid").size == 192 and tab.count(css(".wet")) == 0
}

test "a peel in a paused game brings the last sheet back, and the next waits its turn" {
  set_time_limit(120s)
  tab = open_tab("/")
  start(tab)
  flip_at(tab, right_hinge(tab))
  second = picture(tab)
  flip_at(tab, right_hinge(tab))
  third = picture(tab)
  expect tally(tab) == [54, 0, 2]
  wait(1s)
  tab.click("Pause")
  edge = position(tab)
  for _ in 0..2 { tab.press("backspace") }

  wait(1s)
  expect tab.is_visible("Resume") and position(tab) == edge
  expect picture(tab) == second and tally(tab) == [81, 0, 2] and peels_left(tab) == 2

  tab.press("space")
  wait(400ms)
  flip_at(tab, right_hinge(tab))
  expect picture(tab) == third
}

test "Backspace during a flip never peels, and a flip with no room leaves the tiles wet" {
  set_time_limit(120s)
  tab = open_tab("/")
  start(tab)
  late = right_hinge(tab) + 1
  slide_to(tab, late)
  tab.press("space")
  wait(400ms)
  expect tab.is_disabled(peel_button)
  tab.key_down("backspace")
  wait(2s)
  tab.key_repeat("backspace")
  tab.key_up("backspace")
  expect tally(tab) == [85, 7, 1] and peels_left(tab) == 3

  flip_at(tab, late + 1)
  expect tab.is_visible("No room there. The whole sheet rides back.")
  tab.click(peel_button)
  expect tally(tab) == [108, 0, 2] and tab.is_visible("23 tiles peeled off. 2 peels left.")
}

test "nothing is peeled during a flip that's paused, before it lands or after" {
  (delay, on_paper) = each((100ms, 81), (400ms, 54))
  tab = open_tab("/")
  start(tab)
  flip_at(tab, right_hinge(tab))
  slide_to(tab, right_hinge(tab))
  tab.press("space")
  wait(delay)
  tab.press("escape")
  tab.press("backspace")
  expect tab.is_disabled(peel_button) and tally(tab)[0] == on_paper and peels_left(tab) == 3
}

test "nothing is peeled behind a dialog, even if the focus has left it" {
  set_time_limit(120s)
  tab = open_tab("/")
  start(tab)
  move_to_chromium(tab)
  flip_at(tab, right_hinge(tab))
  tab.click("Knossos")
  for _ in 0..4 {
    tab.press("backspace")
    tab.press("tab")
  }

  expect tab.attribute(peel_button, "disabled") is not none
  tab.click("Keep working")
  expect tally(tab) == [81, 0, 1] and peels_left(tab) == 3 and tab.is_enabled(peel_button)
}

test "the keys still work when Peel is disabled while it has the focus" {
  set_time_limit(120s)
  tab = open_tab("/")
  start(tab)
  move_to_chromium(tab)
  flip_at(tab, right_hinge(tab))
  tab.press_in(peel_button, each("enter", "backspace"))
  expect tally(tab) == [108, 0, 1] and speed(tab) == 3.0
  tab.press("space")
  wait(1s)
  expect tally(tab)[2] == 2
}

test "Enter twice on Peel only peels, and a later Enter flips or resumes" {
  set_time_limit(120s)
  is_paused = each(false, true)
  tab = open_tab("/")
  start(tab)
  move_to_chromium(tab)
  _ = flip_late(tab)
  expect tally(tab)[0] == 108 - 23
  if is_paused { tab.press("escape") }
  tab.press_in(peel_button, "enter")
  wait(150ms)
  tab.press("enter")
  wait(1s)
  expect tally(tab) == [108, 0, 1] and peels_left(tab) == 2
  expect tab.is_visible("Resume") == is_paused

  tab.press("enter")
  wait(1s)
  expect tally(tab)[2] == if is_paused { 1 } else { 2 }
  expect not tab.is_visible("Resume")
}

type Peeling = enter | backspace | click
type Press = enter | shift_enter | space | click_button | click_wall

test "however a flip is peeled, Enter alone is ignored, and only for a third of a second" {
  set_time_limit(120s)
  is_paused = each(false, true)
  peeling = Peeling.all[each(0..3)]
  (press, delay) = each(
    (Press.enter, 0ms),
    (Press.shift_enter, 150ms),
    (Press.enter, 300ms),
    (Press.enter, 400ms),
    (Press.space, 0ms),
    (Press.click_button, 0ms),
    (Press.click_wall, 0ms),
  )
  tab = open_tab("/")
  start(tab)
  flip_at(tab, right_hinge(tab))
  if is_paused { tab.press("escape") }
  match peeling {
    :enter => tab.press_in(peel_button, "enter")
    :backspace => tab.press("backspace")
    :click => tab.click(peel_button)
  }

  wait(delay)
  match press {
    :enter => tab.press("enter")
    :shift_enter => tab.press("shift+enter")
    :space => tab.press("space")
    :click_button => tab.click(main_button)
    :click_wall => tab.click(wall)
  }

  wait(1s)
  acts = press is not (:enter | :shift_enter) or delay > 350ms
  expect peels_left(tab) == 2 and tab.is_visible("Resume") == (is_paused and not acts)
  expect tally(tab)[2] == if acts and not is_paused { 2 } else { 1 }
}

test "a game has three peels, and the next game has three more" {
  set_time_limit(120s)
  tab = open_tab("/")
  start(tab)
  for _ in 0..3 {
    _ = flip_late(tab)
    tab.press("backspace")
  }

  _ = flip_late(tab)
  tab.press("backspace")
  expect tab.is_disabled(peel_button) and peels_left(tab) == 0 and tally(tab) == [85, 7, 4]
  expect tab.count(css(".wet")) == 0 and tab.count(css(".fading")) == 1

  var flips = 0
  always(() => not tab.is_visible("Let it set"), () => flips = 4 + finish_blindly(tab))
  expect tab.has_text(role(:status), "in {flips} flips and 3 peels.")
  tab.click("Play again")
  expect peels_left(tab) == 3
}

test "a peel calls off a tap on the wall, and a swipe that starts on Peel spends none" {
  set_time_limit(120s)
  tab = open_phone()
  start(tab, by_touch: true)
  lay_sheets(tab, 1)
  wait(2s)
  tab.finger_down(wall, 150.0, 150.0)
  wait(100ms)
  if each(true, false) {
    tab.press("backspace")
  } else {
    tab.finger_down(peel_button, 20.0, 20.0, finger: 2)
    tab.finger_up(finger: 2)
  }

  tab.finger_up()
  expect (speed(tab), tally(tab)) == (3.0, [108, 0, 1])

  lay_sheets(tab, 1)
  wait(2s)
  tab.finger_down(peel_button, 20.0, 20.0)
  tab.finger_move(peel_button, 20.0, -140.0)
  tab.finger_up()
  wait(1s)
  expect tally(tab) == [81, 0, 2] and peels_left(tab) == 2
}

test "a tap on Peel spends one peel and a swipe none, even while another finger holds Hurry" {
  set_time_limit(120s)
  tab = open_phone()
  start(tab, by_touch: true)
  lay_sheets(tab, 1)
  wait(2s)
  if each(false, true) { tab.finger_down("Hurry", 20.0, 20.0, finger: 2) }
  is_swipe = each(false, true)
  tab.finger_down(peel_button, 20.0, 40.0)
  if is_swipe { tab.finger_move(peel_button, 20.0, 10.0) }
  tab.finger_up()
  wait(1s)
  expect (tally(tab), peels_left(tab)) == if is_swipe { ([81, 0, 1], 3) } else { ([108, 0, 1], 2) }
}

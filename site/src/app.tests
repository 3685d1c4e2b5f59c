import test_tabs { BrowserTab, css, open_tab, role, wait }
import ./eyes { Seen, grid, ostia_design, shapes_in, shapes_of, wrong_at_ostia }
import ./player {
  Earplugs, flip_at, position, reflected, right_hinge, slide_to, speed, tally, wall,
}

with test_tabs, Speaker = Earplugs {}

test "the tiles in the wall and the dabs in its gaps make up the design" {
  tab = open_tab("/")
  laid = shapes_in(tab, ".wall .laid")
  dabs = shapes_in(tab, ".wall .sketch")
  expect (laid.size, dabs.size) == (84, 108)
  expect grid(laid + dabs) == ostia_design()
}

test "the sheet waits for Start, and then slides at the wall's pace" {
  tab = open_tab("/")
  wait(1s)
  expect position(tab) == 0.0
  tab.click("Start")
  wait(2s)
  expect 5.8 < position(tab) < 6.2
}

test "a flip at the right moment leaves the whole sheet in the wall" {
  tab = open_tab("/")
  tab.press("space")
  flip_at(tab, right_hinge(tab))
  expect tally(tab) == [81, 0, 1]
  expect tab.texts(role(:status)) == ["27 tiles stuck, none wrong."]
  expect shapes_in(tab, ".sheet").size == 27
}

test "a mistimed flip lands mirrored, and the tiles that find no room ride back" {
  tab = open_tab("/")
  sheet = shapes_in(tab, ".sheet")
  before = shapes_in(tab, ".wall .laid")
  hinge = right_hinge(tab) + each(-1, 2)
  tab.click("Start")
  flip_at(tab, hinge)

  gaps = grid(before)
  stuck = reflected(sheet, hinge).filter(tile => gaps[tile.row][tile.column] == '_')
  wrong = wrong_at_ostia(stuck).size
  expect grid(shapes_in(tab, ".wall .laid")) == grid(before + stuck)

  // The sheet is trimmed, so the first tile that rides back is in the last column before the edge.
  left = sheet.filter(tile => not reflected(stuck, hinge).has(tile))
  blank = 47 - (left.map(tile => tile.column).max() else panic("none rode back"))
  expect shapes_in(tab, ".sheet") == left.map(tile => Seen { ..tile, column: tile.column + blank })
  expect shapes_of(tab, css(".fresh .over"), 'x', 4).size == wrong
  expect wrong > 0 and tally(tab) == [108 - stuck.size, wrong, 1]
  expect tab.is_visible("{stuck.size} tiles stuck, {wrong} wrong. {27 - stuck.size} ride back.")
}

test "a flip's wrong tiles are crossed out for a player who asks for less motion" {
  set_time_limit(120s)
  tab = open_tab("/")
  tab.set_reduced_motion(true)
  tab.set_frame_rate(20)
  tab.click("Start")
  flip_at(tab, right_hinge(tab) + 2)
  expect tab.is_visible(css(".fresh .over"))
}

test "the wall, the button, Space and Enter each flip once" {
  tab = open_tab("/")
  tab.click("Start")
  wait(1s)
  match each(0..5) {
    0 => tab.click(wall)
    1 => tab.click("Flip")
    2 => tab.double_click("Flip")
    3 => tab.press("space")
    else => tab.press("enter")
  }

  wait(3s)
  expect tally(tab)[2] == 1
}

test "a double click on Start doesn't flip" {
  tab = open_tab("/")
  tab.double_click("Start")
  wait(2s)
  expect position(tab) > 5.0 and tally(tab) == [108, 0, 0]
}

test "a long press on Flip doesn't flip again as it's let go" {
  tab = open_tab("/")
  tab.click("Start")
  wait(1s)
  tab.hover("Flip")
  tab.pointer_down()
  wait(1s)
  tab.pointer_up()
  wait(1s)
  expect tally(tab)[2] == 1
}

test "a key that's held down flips only once" {
  tab = open_tab("/")
  key = each("space", "enter")
  tab.click("Start")
  wait(1s)
  tab.key_down(key)
  wait(1s)
  tab.key_repeat(key)
  wait(1s)
  tab.key_up(key)
  wait(1s)
  expect tally(tab)[2] == 1
}

test "the fastest wall offers every joint, hurried or not, even at two frames a second" {
  tab = open_tab("/")
  tab.set_frame_rate(2)
  tab.click("Antioch")
  tab.click("Start")
  if each(false, true) { tab.key_down("right") }
  var joint = 0.0
  for _ in 0..20 {
    wait(500ms)
    next = position(tab, rows: 6).round()
    expect next == joint or next == joint + 1.0
    joint = next
  }

  expect joint >= 12.0
}

test "the sheet hurries only while the arrow key is held" {
  tab = open_tab("/")
  tab.click("Start")
  tab.key_down("right")
  expect speed(tab) == 9.0
  tab.key_up("right")
  expect speed(tab) == 3.0
}

test "a hurry ends when the finger is lifted or the touch is interrupted" {
  tab = open_tab("/")
  tab.click("Start")
  tab.finger_down("Hurry", 20.0, 20.0)
  expect speed(tab) == 9.0
  if each(true, false) { tab.finger_up() } else { tab.cancel_touch() }
  expect speed(tab) == 3.0
}

test "a pause stops the sheet and any hurry, and Space resumes without flipping" {
  tab = open_tab("/")
  tab.click("Start")
  tab.key_down("right")
  match each(0..3) {
    0 => tab.click("Pause")
    1 => tab.press("escape")
    else => {
      tab.hide()
      tab.show()
    }
  }

  expect speed(tab) == 0.0 and tab.is_focused("Resume")
  tab.press("space")
  expect speed(tab) == 3.0 and tally(tab)[2] == 0
}

test "a flip that's paused in midair lands once, after the pause" {
  tab = open_tab("/")
  tab.click("Start")
  slide_to(tab, right_hinge(tab))
  tab.press("space")
  wait(100ms)
  tab.press("escape")
  wait(5s)
  expect tally(tab) == [108, 0, 0]
  tab.click("Resume")
  wait(2s)
  expect tally(tab) == [81, 0, 1]
}

test "the guide outlines the cells that a flip then fills" {
  tab = open_tab("/")
  before = shapes_in(tab, ".wall .laid")
  tab.click("Start")
  slide_to(tab, right_hinge(tab))
  outlined = shapes_of(tab, css(".guide"), 'x', 4)
  tab.press("space")
  wait(1s)
  filled = shapes_in(tab, ".wall .laid").filter(tile => not before.has(tile))
  expect filled.size == 27
  expect grid(filled.map(tile => Seen { ..tile, letter: 'x' })) == grid(outlined)
}

test "a later wall is slow and guided only if that's chosen, and the choice is remembered" {
  tab = open_tab("/")
  tab.click("Antioch")
  tab.click("Start")
  expect speed(tab, rows: 6) == 7.0 and tab.count(css(".guide")) == 0
  tab.click("Slow and guided")
  expect speed(tab, rows: 6) == 2.0 and tab.count(css(".guide")) == 1

  // The button still has the focus, but during play Space is for flipping.
  tab.press("space")
  wait(1s)
  expect tally(tab)[2] == 1
  tab.reload()
  expect tab.attribute("Slow and guided", "aria-pressed") == "true"
}

test "a flip over tiles that were just laid finds no room, and changes nothing but the count" {
  tab = open_tab("/")
  tab.click("Start")
  late = right_hinge(tab) + 1
  flip_at(tab, late)
  before = (shapes_in(tab, ".wall .laid"), shapes_in(tab, ".sheet"))
  flip_at(tab, late + 1)
  expect (shapes_in(tab, ".wall .laid"), shapes_in(tab, ".sheet")) == before
  expect tab.is_visible("No room there. The whole sheet rides back.") and tally(tab)[2] == 2
}

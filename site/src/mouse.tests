// A mouse on the wall and the main button, where it acts as it's pressed.
import test_tabs { open_tab, wait }
import ./player {
  Earplugs, lay_sheets, peels_left, position, right_hinge, slide_to, speed, start, tally, wall,
}
import ./sound { Speaker }

with test_tabs, Speaker = Earplugs {}

test "a mouse on the wall flips as it's pressed, and not again as it's let go" {
  tab = open_tab("/")
  tab.click("Start")
  wait(600ms)
  tab.hover(wall)
  tab.pointer_down()
  wait(1s)
  expect tally(tab)[2] == 1
  tab.pointer_up()
  wait(1s)
  expect tally(tab)[2] == 1
}

test "a mouse that goes down on Flip at the right joint and stays down lays the whole sheet" {
  tab = open_tab("/")
  tab.click("Start")
  tab.hover("Flip")
  slide_to(tab, right_hinge(tab))
  tab.pointer_down()
  wait(2s)
  expect tally(tab) == [81, 0, 1]
}

test "a long press on Flip doesn't flip again as it's let go" {
  tab = open_tab("/")
  tab.click("Start")
  wait(1s)
  tab.hover("Flip")
  tab.pointer_down()
  wait(1s)
  tab.pointer_up()
  wait(1s)
  expect tally(tab)[2] == 1
}

test "a double click on Start doesn't flip" {
  tab = open_tab("/")
  tab.double_click("Start")
  wait(2s)
  expect position(tab) > 5.0 and tally(tab) == [108, 0, 0]
}

test "a right click on the wall or on Flip flips nothing" {
  tab = open_tab("/")
  start(tab)
  lay_sheets(tab, 1)
  wait(1s)
  for target in [wall, "Flip"] {
    tab.right_click(target)
    expect (speed(tab), tally(tab), peels_left(tab)) == (3.0, [81, 0, 1], 3)
  }
}

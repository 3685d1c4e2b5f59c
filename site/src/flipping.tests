// Flipping a sheet into the wall, as a player sees it.
import test_tabs { becomes_true, css, open_tab, role, wait }
import ./eyes { Seen, grid, ostia_design, shapes_in, shapes_of, wrong_at_ostia }
import ./levels { Level }
import ./player { Earplugs, flip_at, play_perfectly, reflected, right_hinge, start, tally, wall }
import ./sound { Speaker }

with test_tabs, Speaker = Earplugs {}

test "the tiles in the wall and the dabs in its gaps make up the design" {
  tab = open_tab("/")
  laid = shapes_in(tab, ".wall .laid")
  dabs = shapes_in(tab, ".wall .sketch")
  expect (laid.size, dabs.size) == (84, 108)
  expect grid(laid + dabs) == ostia_design()
}

test "a flip at the right moment leaves the whole sheet in the wall" {
  tab = open_tab("/")
  tab.press("space")
  flip_at(tab, right_hinge(tab))
  expect tally(tab) == [81, 0, 1]
  expect tab.texts(role(:status)) == ["27 tiles stuck, none wrong."]
  expect shapes_in(tab, ".sheet").size == 27
}

test "a mistimed flip lands mirrored, and the tiles that find no room ride back" {
  tab = open_tab("/")
  sheet = shapes_in(tab, ".sheet")
  before = shapes_in(tab, ".wall .laid")
  hinge = right_hinge(tab) + each(-1, 2)
  tab.click("Start")
  flip_at(tab, hinge)

  gaps = grid(before)
  stuck = reflected(sheet, hinge).filter(tile => gaps[tile.row][tile.column] == '_')
  wrong = wrong_at_ostia(stuck).size
  expect grid(shapes_in(tab, ".wall .laid")) == grid(before + stuck)

  // The sheet is trimmed, so the first tile that rides back is in the last column before the edge.
  left = sheet.filter(tile => not reflected(stuck, hinge).has(tile))
  blank = 47 - (left.map(tile => tile.column).max() else panic("none rode back"))
  expect shapes_in(tab, ".sheet") == left.map(tile => Seen { ..tile, column: tile.column + blank })
  expect shapes_of(tab, css(".fresh .over"), 'x', 4).size == wrong
  expect wrong > 0 and tally(tab) == [108 - stuck.size, wrong, 1]
  expect tab.is_visible("{stuck.size} tiles stuck, {wrong} wrong. {27 - stuck.size} ride back.")
}

test "a flip over tiles that were just laid finds no room, and changes nothing but the count" {
  tab = open_tab("/")
  tab.click("Start")
  late = right_hinge(tab) + 1
  flip_at(tab, late)
  before = (shapes_in(tab, ".wall .laid"), shapes_in(tab, ".sheet"))
  flip_at(tab, late + 1)
  expect (shapes_in(tab, ".wall .laid"), shapes_in(tab, ".sheet")) == before
  expect tab.is_visible("No room there. The whole sheet rides back.") and tally(tab)[2] == 2
}

test "the wall, the button, Space and Enter each flip once" {
  tab = open_tab("/")
  tab.click("Start")
  wait(1s)
  match each(0..5) {
    0 => tab.click(wall)
    1 => tab.click("Flip")
    2 => tab.double_click("Flip")
    3 => tab.press("space")
    else => tab.press("enter")
  }

  wait(3s)
  expect tally(tab)[2] == 1
}

test "every later wall can be made flawless from what's drawn" {
  set_time_limit(120s)
  level = Level.all[each(1..8)]
  tab = open_tab("/")
  tab.click(level.title)
  rows = if level is :alexandria | :antioch { 6 } else { 5 }
  play_perfectly(tab, rows: rows)
  expect tab.is_visible("Flawless!")
  hung = shapes_in(tab, ".choice-{level.name} .laid", rows: rows)
  expect hung.size == 12 * rows * rows and hung == shapes_in(tab, ".wall .laid", rows: rows)
}

// The example in README.md.
test "a first game that only follows the pink outline is flawless" {
  set_time_limit(120s)
  tab = open_tab("/")
  expect tab.texts(css("h2")) == ["Ostia"] and tally(tab) == [108, 0, 0]
  start(tab)
  for sheet in 0..4 {
    gaps = grid(shapes_in(tab, ".wall .laid"))
    expect becomes_true(20s, () => {
      if tab.count(css(".guide")) == 0 { return false }
      shapes_of(tab, css(".guide"), 'x', 4).all(cell => gaps[cell.row][cell.column] == '_')
    })

    tab.press("space")
    wait(1s)
    if sheet < 3 {
      expect tab.texts(role(:status)) == ["27 tiles stuck, none wrong."]
    }
  }

  expect tab.is_visible("Flawless!") and tab.count(css(".verdict .earned")) == 3
  expect tab.texts(role(:status)) == ["All 108 tiles are right, in 4 flips."]
  wait(1s)
  tab.click("On to Knossos")
  expect tab.texts(css("h2")) == ["Knossos"]
}

// Trimming the blank paper off a sheet of scraps, as a player sees it.
import test_tabs { BrowserTab, css, open_tab, role, wait }
import ./eyes { Seen, depths, paper_width, shapes_in, shapes_of }
import ./player {
  Earplugs, finish_perfectly, flip_at, flip_late, position, right_hinge, slide_to, start, tally,
}
import ./sound { Speaker }

with test_tabs, Speaker = Earplugs {}

type Side = front | back

// Cuts a wall afresh until its first sheet has its straight side there.
fn open_cut(wall: Str, straight: Side, rows: Int = 4) -> BrowserTab {
  tab = open_tab("/")
  for _ in 0..30 {
    tab.click(wall)
    all = depths(tab, rows: rows)
    if (all.count(depth => depth == all[0]) == rows) == (straight == :front) { return tab }
  }

  panic("no cut has that side straight")
}

// The paper's width, and its tiles' depths.
fn sheet(tab: BrowserTab, rows: Int = 4) -> (Int, List<Int>) {
  (paper_width(tab, rows: rows), depths(tab, rows: rows))
}

test "scraps from the back of a sheet move up to its edge, and stick just in front of the joint" {
  set_time_limit(120s)
  tab = open_cut("Ostia", :back)
  start(tab)
  right = right_hinge(tab)
  flip_at(tab, right + 1)
  expect tab.texts(role(:status)) == ["23 tiles stuck, {tally(tab)[1]} wrong. 4 ride back."]
  expect sheet(tab) == (1, [0, 0, 0, 0]) and (position(tab) - F64(right + 1)).abs() < 0.001

  for past in [0, 1, 3, 5] {
    before = shapes_in(tab, ".wall .laid")
    flip_at(tab, right + past)
    stuck = shapes_in(tab, ".wall .laid").filter(tile => not before.has(tile))
    expect stuck.map(tile => tile.column) == [right + past]
  }

  expect tally(tab) is [81, _, 5] and paper_width(tab) == 9
}

test "blank columns between tiles stay, and each flip that sticks a tile trims again" {
  set_time_limit(120s)
  tab = open_cut("Ostia", :front)
  start(tab)
  right = flip_late(tab) - 1
  scraps: List<(Int, List<Int>)> = [(6, [0, 2, 4, 5]), (4, [0, 2, 3]), (2, [0, 1]), (1, [0])]
  for flips, wanted in scraps {
    expect sheet(tab) == wanted
    flip_at(tab, right)
    expect tally(tab)[0] == 84 - flips
  }
}

test "an early flip trims the blank paper behind the tiles" {
  straight = each(Side.front, :back)
  tab = open_cut("Ostia", straight)
  start(tab)
  flip_at(tab, right_hinge(tab) - 1)
  expect tally(tab)[0] == 85 and tab.has_text(role(:status), "4 ride back.")
  expect sheet(tab) == if straight == :front { (1, [0, 0, 0, 0]) } else { (6, [0, 1, 3, 5]) }
}

test "a flip that finds no room leaves a new sheet its blank paper" {
  set_time_limit(120s)
  tab = open_cut("Pompeii", each(Side.front, :back), rows: 5)
  start(tab)
  first = right_hinge(tab, rows: 5)
  flip_at(tab, first, rows: 5)
  second = sheet(tab, rows: 5)
  flip_at(tab, first, rows: 5)
  expect tab.is_visible("No room there. The whole sheet rides back.")
  expect sheet(tab, rows: 5) == second and second.1[0] is 1 | 2

  flip_at(tab, right_hinge(tab, rows: 5), rows: 5)
  expect tab.is_visible("25 tiles stuck, none wrong.") and tally(tab) == [100, 0, 3]
}

test "the paper that was dealt in front is trimmed too, and the guide follows the tiles" {
  set_time_limit(120s)
  straight = each(Side.front, :back)
  tab = open_cut("Pompeii", straight, rows: 5)
  start(tab)
  tab.click("Slow and guided")
  early = right_hinge(tab, rows: 5) - 1
  flip_at(tab, early, rows: 5)
  expect tally(tab)[0] == 130 and tab.has_text(role(:status), "5 ride back.")
  expect sheet(tab, rows: 5)
    == if straight == :front { (1, [0, 0, 0, 0, 0]) } else { (5, [0, 1, 2, 3, 4]) }

  tiles = shapes_in(tab, ".sheet", rows: 5)
  for joint in [early + 1, early + 8, 58, 0] {
    slide_to(tab, joint, rows: 5)
    expect shapes_of(tab, css(".guide"), 'x', 5) == tiles.map(tile => Seen {
      row: tile.row,
      column: (joint + 59 - tile.column) % 60,
      letter: 'x',
    })
  }
}

test "a sheet isn't trimmed until its flip has ended" {
  tab = open_cut("Ostia", :back)
  start(tab)
  slide_to(tab, right_hinge(tab) + 1)
  tab.press("space")
  wait(400ms)
  tab.press("escape")
  wait(5s)
  expect sheet(tab) == (9, [8, 8, 8, 8])
  tab.click("Resume")
  wait(200ms)
  expect sheet(tab) == (9, [8, 8, 8, 8])
  wait(500ms)
  expect sheet(tab) == (1, [0, 0, 0, 0])
}

test "Antioch's sheets all come with their blank paper, and still earn Sure hand" {
  set_time_limit(120s)
  tab = open_cut("Antioch", :front, rows: 6)
  start(tab)
  for _ in 0..8 {
    expect depths(tab, rows: 6)[0] is 1..=3
    flip_at(tab, right_hinge(tab, rows: 6), rows: 6)
  }

  expect tab.has_text(role(:status), "are right, in 8 flips.")
  expect tab.count(css(".verdict .earned")) == 3 and tab.has_text(css(".verdict"), "Sure hand")
}

test "a peel brings back the paper that was dealt, and the border can still be made perfect" {
  set_time_limit(120s)
  tab = open_cut("Pompeii", :back, rows: 5)
  start(tab)
  dealt = sheet(tab, rows: 5)
  flip_at(tab, right_hinge(tab, rows: 5) + 1, rows: 5)
  expect paper_width(tab, rows: 5) == 1
  tab.press("backspace")
  expect sheet(tab, rows: 5) == dealt
  finish_perfectly(tab, rows: 5)
  expect tab.texts(role(:status)) == ["All 150 tiles are right, in 7 flips and 1 peel."]
}

test "a peel undoes only its own flip's trim, even once the next sheet has come" {
  set_time_limit(120s)
  flips = each(1, 4)
  tab = open_cut("Ostia", :front)
  start(tab)
  right = flip_late(tab) - 1
  for _ in 0..flips { flip_at(tab, right) }

  tab.press("backspace")
  expect sheet(tab) == if flips == 1 { (6, [0, 2, 4, 5]) } else { (1, [0]) }
  flip_at(tab, right)
  expect tally(tab)[0] == 85 - flips
}

// The rows whose tile on the sheet is drawn lighter, and those where it's darker.
fn shading(tab: BrowserTab) -> List<List<Int>> {
  [".sheet .lighter", ".sheet .darker"].map(shade => {
    shapes_of(tab, css(shade), 'x', 4).map(tile => tile.row)
  })
}

test "a trim leaves each tile its shade" {
  tab = open_cut("Ostia", each(Side.front, :back))
  start(tab)
  slide_to(tab, right_hinge(tab) + 1)
  tab.press("space")
  wait(400ms)
  before = shading(tab)
  wait(600ms)
  expect depths(tab)[0] == 0 and shading(tab) == before
}

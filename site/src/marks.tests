import test_tabs { BrowserTab, css, open_tab, wait }
import ./eyes { Seen, grid, shapes_in, shapes_of, wrong_at_ostia }
import ./player { Earplugs, flip_at, right_hinge, slide_to }
import ./sound { Speaker }

with test_tabs, Speaker = Earplugs {}

fn cells_under(tab: BrowserTab, marks: Str) -> List<(Int, Int)> {
  shapes_of(tab, css(marks), 'x', 4).map(mark => (mark.row, mark.column))
}

test "the last tiles to stick look wet, and their wrong ones are crossed, until others stick" {
  set_time_limit(120s)
  tab = open_tab("/")
  tab.set_frame_rate(20)
  tab.click("Start")
  late = right_hinge(tab) + 1
  for hinge in [late, late + 15] {
    before = shapes_in(tab, ".wall .laid")
    flip_at(tab, hinge)
    stuck = shapes_in(tab, ".wall .laid").filter(tile => not before.has(tile))
    wrong = wrong_at_ostia(stuck)
    expect (stuck.size, wrong.size) == if hinge == late { (23, 7) } else { (3, 0) }

    if hinge == late {
      flip_at(tab, late + 1)
      expect tab.is_visible("No room there. The whole sheet rides back.")
    }

    expect cells_under(tab, ".wet") == stuck.map(tile => (tile.row, tile.column))
    expect cells_under(tab, ".fresh .over") == wrong.map(tile => (tile.row, tile.column))
    expect tab.count(css(".fading")) == 0
  }
}

test "a flip's wrong tiles are crossed out for a player who asks for less motion" {
  set_time_limit(120s)
  tab = open_tab("/")
  tab.set_reduced_motion(true)
  tab.set_frame_rate(20)
  tab.click("Start")
  flip_at(tab, right_hinge(tab) + 2)
  expect tab.is_visible(css(".fresh .over"))
}

test "the guide outlines the cells that a flip then fills" {
  tab = open_tab("/")
  before = shapes_in(tab, ".wall .laid")
  tab.click("Start")
  slide_to(tab, right_hinge(tab))
  outlined = shapes_of(tab, css(".guide"), 'x', 4)
  tab.press("space")
  wait(1s)
  filled = shapes_in(tab, ".wall .laid").filter(tile => not before.has(tile))
  expect filled.size == 27
  expect grid(filled.map(tile => Seen { ..tile, letter: 'x' })) == grid(outlined)
}

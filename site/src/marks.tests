import test_tabs { BrowserTab, css, open_tab }
import ./eyes { ostia_design, shapes_in, shapes_of, wrong_at_ostia }
import ./player { Earplugs, flip_at, right_hinge }
import ./sound { Speaker }

with test_tabs, Speaker = Earplugs {}

fn cells_under(tab: BrowserTab, marks: Str) -> List<(Int, Int)> {
  shapes_of(tab, css(marks), 'x', 4).map(mark => (mark.row, mark.column))
}

test "the last tiles to stick look wet, and their wrong ones are crossed, until others stick" {
  set_time_limit(120s)
  tab = open_tab("/")
  tab.set_frame_rate(20)
  tab.click("Start")
  late = right_hinge(tab) + 1
  for hinge in [late, late + 15] {
    before = shapes_in(tab, ".wall .laid")
    flip_at(tab, hinge)
    stuck = shapes_in(tab, ".wall .laid").filter(tile => not before.has(tile))
    wrong = wrong_at_ostia(stuck)
    expect (stuck.size, wrong.size) == if hinge == late { (23, 7) } else { (3, 0) }

    if hinge == late {
      flip_at(tab, late + 1)
      expect tab.is_visible("No room there. The whole sheet rides back.")
    }

    expect cells_under(tab, ".wet") == stuck.map(tile => (tile.row, tile.column))
    expect cells_under(tab, ".fresh .over") == wrong.map(tile => (tile.row, tile.column))
    expect tab.count(css(".fading")) == 0
  }
}

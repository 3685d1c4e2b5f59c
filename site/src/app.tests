import test_tabs { open_tab }
import ./eyes { grid, ostia_design, shapes_in }

with test_tabs

test "the tiles in the wall and the dabs in its gaps make up the design" {
  tab = open_tab("/")
  laid = shapes_in(tab, ".wall .laid")
  dabs = shapes_in(tab, ".wall .sketch")
  expect (laid.size, dabs.size) == (84, 108)
  expect grid(laid + dabs) == ostia_design()
}

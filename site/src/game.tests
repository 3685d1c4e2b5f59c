import test_tabs { open_tab, wait }
import ./eyes { shapes_in }
import ./player { Earplugs, flip_at, right_hinge, slide_to }

with test_tabs, Speaker = Earplugs {}

test "a reload asks first if a wall is under way" {
  tab = open_tab("/")
  tab.click("Start")
  flip_at(tab, right_hinge(tab))
  tab.reload()
  expect tab.browser_messages() == ["Leave site?"]
}

// Ostia takes four flips, and each has two steps: the sheet lands, and then it lifts.
test "at each step of a game, leaving asks exactly when laid tiles would be lost" {
  set_time_limit(120s)
  steps = each(0..=8)
  tab = open_tab("/")
  tab.set_storage_full(steps == 8 and each(false, true))
  tab.set_frame_rate(20)
  dealt = shapes_in(tab, ".wall .laid")
  tab.click("Start")
  for step in 0..steps {
    if step % 2 == 0 {
      slide_to(tab, right_hinge(tab))
      tab.press("space")
    }

    wait(500ms)
  }

  tab.press("escape")
  laid = shapes_in(tab, ".wall .laid")
  tab.reload()
  is_lost = laid != dealt and laid != shapes_in(tab, ".choice-ostia .laid")
  expect tab.browser_messages().has("Leave site?") == is_lost
}

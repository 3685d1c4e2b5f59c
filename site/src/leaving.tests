// Leaving a wall that's under way, for another wall or another page.
import test_tabs { open_tab, role, wait }
import ./eyes { shapes_in }
import ./player {
  Earplugs, flip_at, lay_sheets, main_button, peels_left, position, right_hinge, slide_to, start,
  tally,
}
import ./sound { Speaker }

with test_tabs, Speaker = Earplugs {}

test "a reload asks first if a wall is under way" {
  tab = open_tab("/")
  tab.click("Start")
  flip_at(tab, right_hinge(tab))
  tab.reload()
  expect tab.browser_messages() == ["Leave site?"]
}

// Ostia takes four flips, and each has two steps: the sheet lands, and then it lifts.
test "at each step of a game, leaving asks exactly when laid tiles would be lost" {
  set_time_limit(120s)
  steps = each(0..=8)
  tab = open_tab("/")
  tab.set_storage_full(steps == 8 and each(false, true))
  tab.set_frame_rate(20)
  dealt = shapes_in(tab, ".wall .laid")
  tab.click("Start")
  for step in 0..steps {
    if step % 2 == 0 {
      slide_to(tab, right_hinge(tab))
      tab.press("space")
    }

    wait(500ms)
  }

  tab.press("escape")
  laid = shapes_in(tab, ".wall .laid")
  tab.reload()
  is_lost = laid != dealt and laid != shapes_in(tab, ".choice-ostia .laid")
  expect tab.browser_messages().has("Leave site?") == is_lost
}

test "leaving a wall that's under way asks first, and waits for the answer" {
  tab = open_tab("/")
  tab.click("Start")
  flip_at(tab, right_hinge(tab))
  tab.click("Athens")
  tab.click("Keep working")
  expect tab.is_visible("Resume") and tally(tab) == [81, 0, 1]

  tab.click("Start over")
  tab.click("Chip them out")
  expect tab.is_focused("Start") and tally(tab) == [108, 0, 0] and position(tab) == 0.0
}

test "a flip that's in midair doesn't land on the next wall" {
  tab = open_tab("/")
  tab.click("Start")
  wait(1s)
  tab.press("space")
  tab.click("Knossos")
  tab.press("space")
  wait(2s)
  expect tab.is_visible(role(:button, "Flip")) and tally(tab) == [170, 0, 0]
}

test "leaving asks even once the only flip has been peeled off, and names where it leads" {
  tab = open_tab("/")
  start(tab)
  lay_sheets(tab, 1)
  tab.press("backspace")
  tab.click("Athens")
  expect tab.is_visible("Leave for Athens?")
  tab.click("Keep working")
  tab.click("Ostia")
  expect tab.is_visible("Start this wall over?")
  tab.press("escape")
  expect not tab.is_visible("Start this wall over?") and tab.texts(main_button) == ["Resume"]
  expect tally(tab) == [108, 0, 1] and peels_left(tab) == 2
}

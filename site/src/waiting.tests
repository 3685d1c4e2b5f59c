// A border whose last flip laid a wrong tile, and that waits to be peeled or to set.
import test_tabs { css, open_tab, role, wait }
import ./eyes { shapes_in }
import ./player {
  Earplugs, aim, flip_at, lay_scraps, leave_scraps, open_phone, peel_button, peels_left, slide_to,
  speed, tally, wall,
}
import ./sound { Speaker }

with test_tabs, Speaker = Earplugs {}

test "a border that ends on a wrong tile waits, can be peeled, and is saved once it has set" {
  set_time_limit(120s)
  tab = open_tab("/")
  last = lay_scraps(tab)
  [0, wrong, 8] = tally(tab) else panic("not the counts")
  expect tab.is_visible("Let it set") and tab.stored(:local, "portfolio") is none
  wait(300ms)
  tab.press("space")
  tab.press("escape")
  tab.hide()
  tab.show()
  expect tab.is_visible("Let it set") and tab.is_disabled("Pause")

  tab.click("Knossos")
  tab.click("Keep working")
  expect tab.is_visible("Let it set")
  tab.click(peel_button)
  expect tally(tab) == [1, wrong - 1, 8] and speed(tab) == 3.0

  flip_at(tab, last)
  wait(2s)
  laid = shapes_in(tab, ".wall .laid")
  tab.press("space")
  percent = 100 * (108 - wrong) / 108
  expect tab.texts(role(:status)) == [
    "{percent}% right, in 9 flips and 1 peel. The wall keeps {wrong} wrong tiles for all to see.",
  ]
  expect laid.size == 192 and shapes_in(tab, ".choice-ostia .laid") == laid
}

test "a waiting border's report says why it waits, and no other report does" {
  set_time_limit(120s)
  tab = open_tab("/")
  scraps = leave_scraps(tab).sorted_by(scrap => scrap.is_wrong)
  expect tab.texts(role(:status)) == ["23 tiles stuck, {tally(tab)[1]} wrong. 4 ride back."]
  expect tally(tab)[1] > 0
  for scrap in scraps { flip_at(tab, aim(tab, scrap)) }

  expect tab.texts(role(:status))
    == ["1 tile stuck, 1 wrong. That flip is still wet: peel it off, or let it set."]
  tab.press("backspace")
  expect tab.texts(role(:status)) == ["1 tile peeled off. 2 peels left."]
}

test "a last flip that's right doesn't wait, whatever wrong tiles have set" {
  set_time_limit(120s)
  tab = open_tab("/")
  _ = lay_scraps(tab, ends_wrong: false)
  expect tab.has_text(role(:status), "% right, in 8 flips. The wall keeps")
}

test "each press that would have flipped sets a waiting border, but not in the first second" {
  set_time_limit(240s)
  tab = open_tab("/")
  _ = lay_scraps(tab)
  way = each(0..4)
  for is_early in [true, false] {
    wait(600ms)
    match way {
      0 => tab.click(wall)
      1 => tab.click("Let it set")
      2 => tab.press("enter")
      else => tab.press_in("Mute", "space")
    }

    expect tab.is_visible("Play again") == not is_early
  }
}

test "a peel in the first second resumes play at once, and without a hurry" {
  set_time_limit(120s)
  tab = open_tab("/")
  scraps = leave_scraps(tab).sorted_by(scrap => scrap.is_wrong)
  for scrap in scraps[..3] { flip_at(tab, aim(tab, scrap)) }

  slide_to(tab, aim(tab, scraps[3]))
  tab.press("space")
  tab.key_down("right")
  wait(1s)
  tab.press("backspace")
  expect tab.attribute("Hurry", "aria-pressed") == "false" and peels_left(tab) == 2
  tab.press("space")
  wait(1s)
  expect tally(tab)[2] == 9 and tab.is_visible("Let it set")

  tab.reload()
  expect tab.browser_messages() == ["Leave site?"] and tab.stored(:local, "portfolio") is none
}

test "a peel resumes play at once, even if the game was resumed just before the border waited" {
  set_time_limit(120s)
  tab = open_tab("/")
  scraps = leave_scraps(tab).sorted_by(scrap => scrap.is_wrong)
  for scrap in scraps[..3] { flip_at(tab, aim(tab, scrap)) }

  slide_to(tab, aim(tab, scraps[3]))
  tab.press("space")
  wait(700ms)
  tab.press("escape")
  tab.click("Resume")
  wait(250ms)
  expect tab.is_visible("Let it set")
  tab.press("backspace")
  tab.press("space")
  wait(1s)
  expect tally(tab)[2] == 9
}

test "a tap on Let it set doesn't also work the switch that comes up under the finger" {
  set_time_limit(240s)
  tab = open_phone()
  _ = lay_scraps(tab)
  wait(1s)
  finger = tab.bounding_box("Let it set").y + 48.0
  tab.finger_down("Let it set", 40.0, 48.0)
  wait(100ms)
  tab.finger_up()
  label = tab.bounding_box(css(".verdict label"))
  expect label.y < finger < label.y + label.height
  expect tab.is_checked("Mark the wrong tiles") and tab.is_focused(css(".verdict"))
  tab.tap("Mark the wrong tiles")
  expect not tab.is_checked("Mark the wrong tiles")
}

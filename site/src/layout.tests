// These need a real browser, since they measure where things are on the screen. They use the real
// speaker too.
import random
import test_tabs { BoundingBox, BrowserTab, css, open_tab, role, wait }
import ./levels { Level }
import ./player { lay_scraps, main_button, open_phone }

with test_tabs

const play_buttons = css(".controls button")

fn is_within(box: BoundingBox, width: Int, height: Int) -> Bool {
  0.0 <= box.x <= F64(width) - box.width and 0.0 <= box.y <= F64(height) - box.height
}

fn expect_wall_shows(tab: BrowserTab, width: Int, height: Int) {
  expect is_within(tab.bounding_box(css(".wall")), width, height)
  expect tab.bounding_box(css(".wall .frame")).width >= 240.0
}

fn expect_all_shows(tab: BrowserTab, width: Int, height: Int) {
  expect_wall_shows(tab, width, height)
  buttons = tab.bounding_boxes(play_buttons)
  main = tab.bounding_box(main_button)
  expect buttons.size == 4 and buttons.count(box => box.width < main.width) == 3
  for box in buttons {
    expect is_within(box, width, height) and min(box.width, box.height) >= 44.0
  }
}

test "a window that's resized shows it all, and doesn't scroll sideways as the sheet turns" {
  set_time_limit(120s)
  (width, height) = each((360, 700), (568, 320), (844, 390), (1280, 720))
  tab = open_tab("/")
  tab.resize(width, height)
  expect_all_shows(tab, width, height)
  tab.set_frame_rate(10)
  tab.click("Start")
  wait(2s)
  expect_all_shows(tab, width, height)
  expect not tab.overflows_horizontally(css("html"))
}

test "on the smallest phone, each wall's buttons stay put as tiles are laid and peeled" {
  set_time_limit(120s)
  tab = open_phone(width: 320, height: 568)
  tab.tap(Level.all[each(0..8)].title)
  tab.press("space")
  wait(1s)
  expect_all_shows(tab, 320, 568)

  buttons = tab.bounding_boxes(play_buttons)
  for key in ["space", "backspace"] {
    tab.press(key)
    wait(2s)
    expect tab.bounding_boxes(play_buttons) == buttons
  }
}

test "a page that's opened on a small phone shows the wall and the buttons all through a game" {
  set_time_limit(240s)
  (width, height) = each((568, 320), (600, 400), (667, 331), (375, 553), (360, 560), (320, 550))
  tab = open_phone(width: width, height: height)
  expect_all_shows(tab, width, height)
  for key in ["space", "escape"] {
    tab.press(key)
    expect_all_shows(tab, width, height)
  }

  tab.tap("Start over")
  _ = lay_scraps(tab)
  wait(1s)
  expect tab.is_visible("Let it set")
  expect_all_shows(tab, width, height)
  tab.press("space")
  wait(1s)
  expect_wall_shows(tab, width, height)
  tab.tap("On to Knossos")
  expect_all_shows(tab, width, height)
}

// The smallest and the largest windows that have to show everything, and others that are drawn.
// Most of those are small, since that's where room runs out.
fn roomy_windows(seed: Int) -> List<(Int, Int)> {
  var rng = random.new(seed)
  var windows: List<(Int, Int)> = [(320, 550), (559, 550), (560, 320), (320, 1400), (1400, 320)]
  while windows.size < 60 {
    longest = if rng.chance(0.8) { 800 } else { 1500 }
    (width, height) = (rng.between(320, longest), rng.between(320, longest))
    if width >= 560 or height >= 550 { windows.push((width, height)) }
  }

  windows
}

test "any window with room shows the wall and the buttons as it opens, and on each wall" {
  set_time_limit(960s)
  seed = each(0..2)
  tab = if seed == 0 { open_phone() } else { open_tab("/") }
  tab.set_frame_rate(10)
  for i, (width, height) in roomy_windows(seed) {
    tab.resize(width, height)
    tab.visit("/")
    expect_all_shows(tab, width, height)
    tab.click(Level.all[i % 8].title)
    expect_all_shows(tab, width, height)
    for key in ["space", "escape"] {
      tab.press(key)
      expect_all_shows(tab, width, height)
    }
  }
}

test "any window with room shows a waiting border with its buttons, and then the finished one" {
  set_time_limit(240s)
  tab = open_tab("/")
  tab.resize(1280, 800)
  _ = lay_scraps(tab)
  wait(1s)
  for (width, height) in roomy_windows(2) {
    tab.resize(width, height)
    expect_all_shows(tab, width, height)
  }

  tab.press("space")
  expect tab.is_visible("Play again")
  for (width, height) in roomy_windows(3) {
    tab.resize(width, height)
    expect_wall_shows(tab, width, height)
  }
}

test "in a window that's too small for the buttons, nothing in a game scrolls the wall away" {
  set_time_limit(240s)
  (width, height) = each((400, 300), (280, 380), (700, 200))
  tab = open_phone(width: width, height: height)
  wall = tab.bounding_box(css(".wall"))
  expect is_within(wall, width, height)

  // This plays by the keys, since a test scrolls to whatever it taps.
  for key in ["space", "escape", "space"] {
    tab.press(key)
    expect tab.bounding_box(css(".wall")) == wall
  }

  tab.set_frame_rate(20)
  _ = lay_scraps(tab)
  expect tab.is_visible("Let it set") and tab.bounding_box(css(".wall")) == wall
  wait(1s)
  tab.press("space")
  expect tab.is_visible("Play again") and tab.bounding_box(css(".wall")) == wall
  wait(1s)
  tab.tap("On to Knossos")
  expect tab.is_focused("Start") and tab.bounding_box(css(".wall")) == wall
}

test "a page that's reloaded while it's scrolled to the gallery opens at the wall" {
  tab = open_phone(width: 390, height: 664)
  tab.scroll_by(css("main"), 0.0, 300.0)
  expect not is_within(tab.bounding_box(css(".wall")), 390, 664)
  tab.reload()
  expect_all_shows(tab, 390, 664)
}

test "the notice of a failed save hides neither the wall nor the buttons" {
  (width, height) = each((320, 550), (560, 320), (390, 844), (1280, 800))
  tab = open_phone(width: width, height: height)
  tab.set_storage_full(true)
  tab.tap("Mute")
  notice = tab.bounding_box(role(:alert))
  expect is_within(notice, width, height)
  expect not tab.bounding_boxes(css(".wall .frame, .controls")).any(box => box.overlaps(notice))
}

test "the whole wall shows in a window of any shape" {
  set_time_limit(120s)
  tab = open_tab("/")
  sides = [280, 320, 400, 600, 601, 680, 681, 1400]
  for width in sides {
    for height in sides {
      tab.resize(width, height)
      wall = tab.bounding_box(css(".wall"))
      expect is_within(wall, width, height) and wall.width >= 160.0
    }
  }
}

test "the wall's picture takes the room that each kind of window leaves it" {
  set_time_limit(120s)
  (width, height, across) = each(
    (320, 550, 286.0),
    (560, 320, 256.0),
    (390, 844, 374.0),
    (700, 700, 406.0),
    (900, 600, 448.0),
    (1280, 800, 768.0),
    (800, 1200, 696.0),
  )
  tab = open_phone(width: width, height: height)
  expect tab.bounding_box(css(".wall")).width.round() == across
}

// An element's left, top, right and bottom, in the picture's units from the center of the wall.
fn bounds(tab: BrowserTab, selector: Str) -> (F64, F64, F64, F64) {
  wall = tab.bounding_box(css(".wall"))
  box = tab.bounding_box(css(selector))
  scale = 1000.0 / wall.width
  (left, top) = ((box.x - wall.x) * scale - 500.0, (box.y - wall.y) * scale - 500.0)
  (left, top, left + box.width * scale, top + box.height * scale)
}

test "a quarter of the way around, a flip reflects the paper from above the center to below it" {
  tab = open_tab("/")
  tab.set_frame_rate(20)
  tab.click("Start")
  wait(4s)
  tab.press("space")
  wait(300ms)
  (left, top, right, bottom) = bounds(tab, ".sheet .paper.back")

  // The paper reaches from radius 242 to 480, and is 70.4 degrees wide.
  expect top.abs() < 4.0 and (right - 480.0).abs() < 4.0
  expect (left - 81.0).abs() < 4.0 and (bottom - 452.0).abs() < 4.0
}

import test_tabs { BrowserTab, css, open_tab, role, wait }
import ./eyes { Seen, grid, ostia_design, shapes_in, shapes_of, wrong_at_ostia }
import ./player {
  Earplugs, aim, finish_perfectly, flip_at, flip_leaving_scraps, lay_sheets, play_blindly,
  play_perfectly, reflected, right_hinge, start, tally, wall,
}
import ./sound { Speaker }

with test_tabs, Speaker = Earplugs {}

test "four well-timed flips make Ostia's design, and lead on to the next wall" {
  tab = open_tab("/")
  play_perfectly(tab)
  expect grid(shapes_in(tab, ".wall .laid")) == ostia_design()
  expect tab.texts(role(:status)) == ["All 108 tiles are right, in 4 flips."]
  expect tab.name_of(css(".verdict .stars")) == "3 of 3 stars"
  expect tab.count(css(".verdict .earned")) == 3
  expect tab.texts(css(".verdict .sure-hand")) == ["Sure hand"]

  tab.press("space")
  tab.click(wall)
  expect tab.is_visible("Flawless!")
  tab.click("On to Knossos")
  expect tab.is_visible("Chevrons") and tab.is_focused("Start")
  expect tally(tab) == [170, 0, 0]
}

test "a botched border is full, keeps all of its tiles, and shows each wrong one" {
  set_time_limit(120s)
  tab = open_tab("/")
  flips = play_blindly(tab)
  laid = shapes_in(tab, ".wall .laid")
  for row, letters in grid(laid) {
    expect letters.bytes.sorted() == ostia_design()[row].bytes.sorted()
  }

  wrong = wrong_at_ostia(laid)
  crosses = shapes_of(tab, css(".mistakes .over"), 'x', 4)
  expect crosses.map(cross => (cross.row, cross.column))
    == wrong.map(tile => (tile.row, tile.column))
  percent = 100 * (108 - wrong.size) / 108
  expect tab.texts(role(:status)) == [
    "{percent}% right, in {flips} flips. The wall keeps {wrong.size} wrong tiles for all to see.",
  ]

  expect percent < 70 and tab.is_visible("Let's call it modern art.")
  expect tab.name_of(css(".verdict .stars")) == "0 of 3 stars"
  expect tab.count(css(".verdict .earned")) == 0 and tab.count(css(".sure-hand")) == 0

  tab.click("Mark the wrong tiles")
  expect tab.count(css(".mistakes")) == 0 and shapes_in(tab, ".wall .laid") == laid
  tab.click("Play again")
  expect tally(tab) == [108, 0, 0]
}

test "one click too many where Flip was doesn't clear the finished border away" {
  set_time_limit(240s)
  tab = open_tab("/")
  tab.resize(1280, 720)
  start(tab)
  lay_sheets(tab, 4)

  // The pointer hasn't moved since it pressed Start.
  tab.pointer_down()
  tab.pointer_up()
  expect tab.is_visible("Flawless!")
}

test "no control clears a border that has only just been finished" {
  set_time_limit(120s)
  tab = open_tab("/")
  start(tab)
  lay_sheets(tab, 4)

  // The screen gives each control's name, and then any text that differs from it, and its state.
  controls =
    tab.screen().split('[').list()[1..].map(rest => copy rest.cut(']').0.cut(',').0.cut(':').0)
  expect controls.has("Play again") and controls.has("Antioch")
  for control in controls {
    tab.click(role(:button, control))
    expect tab.is_visible("Flawless!")
  }

  wait(1s)
  tab.click("Play again")
  expect tally(tab) == [108, 0, 0]
}

// How many wrong tiles it lays to flip the sheet one column late, and then to fill its gap with the
// scraps. That moves each row's tiles along by one, and its last tile around to the front.
fn cost_of_a_late_flip(tab: BrowserTab) -> Int {
  late = reflected(shapes_in(tab, ".sheet"), right_hinge(tab) + 1)
  wrong_at_ostia(late.map(tile => {
    columns = late.filter(it => it.row == tile.row).map(it => it.column)
    is_last = not columns.has((tile.column + 1) % 48)
    if is_last {
      Seen { ..tile, column: (tile.column - columns.size).floor_mod(48) }
    } else {
      tile
    }
  })).size
}

// Cuts Ostia afresh until one late flip of its first sheet costs just this many tiles, and plays
// it.
fn finish_with_wrong_tiles(tab: BrowserTab, count: Int) {
  for _ in 0..100 {
    tab.click("Ostia")
    if cost_of_a_late_flip(tab) != count { continue }
    start(tab)
    for scrap in flip_leaving_scraps(tab) { flip_at(tab, aim(tab, scrap)) }

    finish_perfectly(tab)
    return
  }

  panic("no cut costs that many")
}

test "the switch that marks wrong tiles stays off from one game to the next, until a reload" {
  set_time_limit(240s)
  (switch, crosses) = ("Mark the wrong tiles", css(".mistakes .over"))
  tab = open_tab("/")
  finish_with_wrong_tiles(tab, 9)
  expect tab.is_visible("The patron may never notice.")
  expect tab.texts(role(:status))
    == ["91% right, in 8 flips. The wall keeps 9 wrong tiles for all to see."]
  expect tab.is_checked(switch) and shapes_of(tab, crosses, 'x', 4).size == 9

  tab.click(switch)
  tab.click("Play again")
  finish_with_wrong_tiles(tab, 11)
  expect tab.is_visible("It looks fine from the street.")
  expect tab.texts(role(:status))
    == ["89% right, in 8 flips. The wall keeps 11 wrong tiles for all to see."]
  expect not tab.is_checked(switch) and tab.count(css(".cross")) == 0

  tab.reload()
  finish_with_wrong_tiles(tab, 9)
  expect tab.is_checked(switch) and shapes_of(tab, crosses, 'x', 4).size == 9
}

test "the last wall leads on to no other, and a reload from its verdict doesn't ask" {
  set_time_limit(120s)
  tab = open_tab("/")
  tab.click("Antioch")
  play_perfectly(tab, rows: 6)
  expect tab.texts(role(:status)) == ["All 232 tiles are right, in 8 flips."]
  expect tab.texts(css(".verdict button")) == ["Play again"]

  tab.click("Mute")
  tab.reload()
  expect tab.browser_messages() == [] and tab.texts(css("h2")) == ["Ostia"]
  expect tab.attribute("Mute", "aria-pressed") == "true"
}

// Plays the game in a tab, knowing only what's drawn there.
import test_tabs { BrowserTab, css, open_blank_tab, role, wait }
import ./eyes { Seen, number, shapes_in }
import ./sound { Speaker }
import ./tunes { Note }

pub const wall = css(".stage")
pub const main_button = css("#main-button")
pub const peel_button = css(".peel")

// A phone has a touch screen, and has its size before the page loads.
pub fn open_phone(width: Int = 320, height: Int = 568) -> BrowserTab {
  tab = open_blank_tab()
  tab.add_touch_screen()
  tab.resize(width, height)
  tab.visit("/")
  tab.set_frame_rate(10)
  tab
}

// How many columns the sheet's leading edge has traveled.
pub fn position(tab: BrowserTab, rows: Int = 4) -> F64 {
  turns = tab.attribute(css(".carriage"), "data-turns") else panic("there's no sheet")
  number(turns) * F64(12 * rows)
}

// How many columns the sheet travels in the next second, to the nearest one.
pub fn speed(tab: BrowserTab, rows: Int = 4) -> F64 {
  before = position(tab, rows: rows)
  wait(1s)
  (position(tab, rows: rows) - before).round()
}

// Where the sheet's tiles would be if they were reflected in this hinge. The sheet is drawn with
// its edge at the top, so the last column's reflection is the first.
pub fn reflected(sheet: [Seen], hinge: Int, rows: Int = 4) -> List<Seen> {
  sheet.map(tile => Seen { ..tile, column: (hinge - 1 - tile.column).floor_mod(12 * rows) })
}

// The hinge at which each of the sheet's tiles would land on a dab of its own color.
pub fn right_hinge(tab: BrowserTab, rows: Int = 4) -> Int {
  sheet = shapes_in(tab, ".sheet", rows: rows)
  dabs = shapes_in(tab, ".wall .sketch", rows: rows)
  for hinge in 0..12 * rows {
    if reflected(sheet, hinge, rows: rows).all(tile => dabs.has(tile)) { return hinge }
  }

  panic("the sheet fits nowhere")
}

pub fn slide_to(tab: BrowserTab, hinge: Int, rows: Int = 4) {
  columns = F64(12 * rows)
  for _ in 0..1000 {
    turns = (F64(hinge) + 0.3 - position(tab, rows: rows)) / columns
    ahead = (turns - turns.floor()) * columns
    if ahead < 0.6 { return }
    wait(if ahead > 5.0 { 500ms } else { 50ms })
  }

  panic("the sheet never got there")
}

pub fn flip_at(tab: BrowserTab, hinge: Int, rows: Int = 4) {
  slide_to(tab, hinge, rows: rows)
  tab.press("space")
  wait(1s)
}

// The tiles on paper, the wrong tiles and the flips.
pub fn tally(tab: BrowserTab) -> List<Int> {
  tab.texts(css(".tally dd")).map(text => text.to_int() else panic("not a number"))
}

pub fn peels_left(tab: BrowserTab) -> Int {
  tab.texts(css(".peel b"))[0].to_int() else panic("not a number")
}

// Returns once the game would take a flip.
pub fn start(tab: BrowserTab, by_touch: Bool = false) {
  tab.set_frame_rate(20)
  if by_touch { tab.tap("Start") } else { tab.click("Start") }
  wait(400ms)
}

// Flips each sheet at its right joint. It returns about a fifth of a second after the last flip has
// ended.
pub fn lay_sheets(tab: BrowserTab, count: Int) {
  for _ in 0..count { flip_at(tab, right_hinge(tab)) }
}

// Flips one column past the sheet's right joint, and returns where that was.
pub fn flip_late(tab: BrowserTab) -> Int {
  late = right_hinge(tab) + 1
  flip_at(tab, late)
  late
}

pub fn play_perfectly(tab: BrowserTab, rows: Int = 4) {
  start(tab)
  finish_perfectly(tab, rows: rows)
}

pub fn play_with_a_peel(tab: BrowserTab) {
  start(tab)
  _ = flip_late(tab)
  tab.press("backspace")
  finish_perfectly(tab)
}

pub fn finish_perfectly(tab: BrowserTab, rows: Int = 4) {
  while tab.is_visible(role(:button, "Flip")) {
    flip_at(tab, right_hinge(tab, rows: rows), rows: rows)
  }

  read_the_verdict()
}

// Flips about once a column until the border is finished, and returns how many flips that took.
pub fn play_blindly(tab: BrowserTab) -> Int {
  start(tab)
  finish_blindly(tab)
}

pub fn finish_blindly(tab: BrowserTab) -> Int {
  tab.set_frame_rate(10)
  for flips in 0..1000 {
    if not tab.is_visible(role(:button, "Flip")) {
      if tab.is_visible("Let it set") {
        wait(1s)
        tab.press("space")
      }

      read_the_verdict()
      return flips
    }

    tab.press("space")
    wait(1750ms)
  }

  panic("the border was never finished")
}

pub data Scrap { row: Int, gap: Int, is_wrong: Bool }

// Lays three sheets rightly and the fourth late, so that only its scraps are left.
pub fn leave_scraps(tab: BrowserTab) -> List<Scrap> {
  if tab.is_visible("Start") { start(tab) }
  lay_sheets(tab, 3)
  flip_leaving_scraps(tab)
}

// Flips a whole sheet late, which leaves one of its tiles and one cell of its gap in each row.
pub fn flip_leaving_scraps(tab: BrowserTab) -> List<Scrap> {
  home = reflected(shapes_in(tab, ".sheet"), right_hinge(tab))
  _ = flip_late(tab)
  gaps = shapes_in(tab, ".wall .sketch").filter(dab => home.has(dab))
  shapes_in(tab, ".sheet").map(tile => Scrap {
    row: tile.row,
    gap: gaps[tile.row].column,
    is_wrong: tile.letter != gaps[tile.row].letter,
  })
}

// Each flip trims the sheet again, so a scrap has to be aimed from where it's drawn now.
pub fn aim(tab: BrowserTab, scrap: Scrap) -> Int {
  tile = shapes_in(tab, ".sheet").first_where(it => it.row == scrap.row) else panic("it has stuck")
  scrap.gap + 1 + tile.column
}

// Returns the last flip's hinge, about a fifth of a second after that flip has ended.
pub fn lay_scraps(tab: BrowserTab, ends_wrong: Bool = true) -> Int {
  scraps = leave_scraps(tab).sorted_by(scrap => scrap.is_wrong == ends_wrong)
  expect scraps.size == 4 and scraps[3].is_wrong == ends_wrong
  for scrap in scraps[..3] { flip_at(tab, aim(tab, scrap)) }

  last = aim(tab, scraps[3])
  flip_at(tab, last)
  last
}

// A new wall can't be started in the first second.
fn read_the_verdict() { wait(1s) }

// The real speaker needs Chromium, where a whole game takes five times as long to test.
pub data Earplugs {}

pub Earplugs is Speaker {
  fn wake(self) {}
  fn play(self, _notes: [Note]) {}
}

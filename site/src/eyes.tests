// Reads the picture back from its paths, as a player would see it. It has its own geometry, so that
// a slip in the page's can't hide itself.
import math { tau }
import test_tabs { BrowserTab, css }
import ./colors { Color }

pub data Seen { row: Int, column: Int, letter: Char }

// The colored shapes inside `group`, on a border that has this many rows.
pub fn shapes_in(tab: BrowserTab, group: Str, rows: Int = 4) -> List<Seen> {
  var seen = List<Seen>()
  for color in Color.all {
    path = css("{group} path[fill='{color.paint}']")
    if tab.count(path) > 0 { seen.append(shapes_of(tab, path, color.letter, rows)) }
  }

  seen.sorted_by(shape => (shape.row, shape.column))
}

pub fn shapes_of(tab: BrowserTab, path: Str, letter: Char, rows: Int) -> List<Seen> {
  outlines = tab.attribute(path, "d") else panic("not a path")
  outlines.split('Z').list().filter(outline => not outline.is_empty()).map(outline => {
    (x, y) = middle_of(outline.replace("M", ""))
    inward = (x.hypot(y) / 456.0).ln() / (266.0 / 456.0).ln()
    column = whole(x.atan2(-y) / tau * F64(12 * rows)).floor_mod(12 * rows)
    Seen { row: whole(inward * F64(rows)), column, letter }
  })
}

fn middle_of(corners: Str) -> (F64, F64) {
  points = corners.words().list().map(corner => corner.split(',').list().map(number))
  (points.sum(point => point[0]) / 4.0, points.sum(point => point[1]) / 4.0)
}

// How many columns the paper's outline reaches back from the leading edge, less its ragged tail.
pub fn paper_width(tab: BrowserTab, rows: Int = 4) -> Int {
  outline = tab.attribute(css(".sheet .paper:not(.back)"), "d") else panic("not a path")
  [x, y] = outline.words().list()[5].split(',').list().map(number) else panic("not a point")
  whole(((-x).atan2(-y) / tau - 0.008) * F64(12 * rows) + 0.5)
}

// The depths of the sheet's tiles, nearest first.
pub fn depths(tab: BrowserTab, rows: Int = 4) -> List<Int> {
  shapes_in(tab, ".sheet", rows: rows).map(tile => 12 * rows - 1 - tile.column).sorted()
}

pub fn number(text: Str) -> F64 { text.to_float() else panic("not a number") }

pub fn whole(value: F64) -> Int { value.floor().to_int() else panic("not finite") }

// Lays shapes out as rows of letters, with an underscore for each cell that has none.
pub fn grid(shapes: [Seen], rows: Int = 4) -> List<Text> {
  List.filled_by(rows, row => {
    var letters = ""
    for column in 0..12 * rows {
      here = shapes.filter(shape => shape.row == row and shape.column == column)
      if here.size > 1 { panic("a cell shows two tiles") }
      letters.push_char(here.first()?.letter else '_')
    }

    letters
  })
}

pub fn ostia_design() -> List<Text> {
  ["...bbb..", "..bb.b..", ".bbt....", "bbttttbb"].map(motif => motif.repeat(6))
}

// The tiles that aren't the color that Ostia's design has in their cells.
pub fn wrong_at_ostia(tiles: [Seen]) -> List<Seen> {
  design = ostia_design()
  tiles.filter(tile => Char(design[tile.row][tile.column]) != tile.letter)
}

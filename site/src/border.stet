// Reads a mosaic the way that someone standing in front of it would.
import ./colors { Color }
import ./counting { row_counts_agree }
import ./mosaic { Design, Mosaic }
import ./ring { Ring }
import ./row { Row }

// `wanted` is the design's color, and `laid` is the color of the tile that's there, if any.
pub data Cell { row: Int, column: Int, wanted: Color, laid: Color? }

pub data Border { ring: Ring, cells: List<Cell> }

pub fn border_of(mosaic: Mosaic) -> Border {
  claim result.shows(mosaic)
  claim every cell: Cell { result.cells.has(cell) == cell.shows(mosaic) }

  // The page shows these two as "On paper" and "Wrong".
  claim result.gap_count() == mosaic.loose_count()
  claim result.wrong_count() == mosaic.misplaced_count()

  var cells = List<Cell>()
  for index, row in mosaic.rows {
    invariant cells.size == index * mosaic.columns

    invariant every cell: Cell {
      if cell.shows(mosaic) and cell.row < index { cells.has(cell) }
    }

    // The counts of cells keep up with the counts of tiles, a row at a time.
    invariant cells.count(cell => cell.laid is none)
      == mosaic.rows[..index].sum(done => done.loose_count())
    invariant cells.count(cell => cell.is_wrong())
      == mosaic.rows[..index].sum(done => done.misplaced_count())

    proof row_counts_agree(row, cells_of(row, index))
    cells.append(cells_of(row, index))
  }

  Border { ring: Ring { columns: mosaic.columns, rows: mosaic.rows.size }, cells }
}

fn cells_of(row: Row, index: Int) -> List<Cell> {
  List.filled_by(row.tiles.size, column => Cell {
    row: index,
    column,
    wanted: row.tiles[column].color,
    laid: row.color_at(column),
  })
}

// The cells that were gaps, and now have a tile.
pub fn newly_filled(earlier: Mosaic, later: Mosaic) -> List<Cell> {
  proved require later.follows_from(earlier)
  claim every cell: Cell {
    result.has(cell) == (cell.shows(later) and not cell.shows(earlier))
  }

  claim result.size == earlier.loose_count() - later.loose_count()
  claim result.count(cell => cell.is_wrong()) == later.misplaced_count() - earlier.misplaced_count()

  (before, after) = (border_of(earlier).cells, border_of(later).cells)
  prove every i, cell in after {
    cell.row == before[i].row and cell.column == before[i].column
  }

  prove every i, cell in after {
    cell == before[i] or (before[i].laid is none and cell.laid is not none)
  }

  prove every i, cell in after { (cell == before[i]) == cell.shows(earlier) }
  var filled = List<Cell>()
  for i, cell in after {
    invariant filled == after[..i].filter(it => not it.shows(earlier))
    invariant filled.size
      == before[..i].count(it => it.laid is none) - after[..i].count(it => it.laid is none)
    invariant filled.count(it => it.is_wrong())
      == after[..i].count(it => it.is_wrong()) - before[..i].count(it => it.is_wrong())

    if cell != before[i] { filled.push(cell) }
  }

  filled
}

// Any tile of the design's color is right, wherever it was cut from.
pub fn Cell.is_wrong(self) -> Bool { @laid is some(color) and color != @wanted }

pub fn Border.wrong_count(self) -> Int { @cells.count(cell => cell.is_wrong()) }

pub fn Border.gap_count(self) -> Int { @cells.count(cell => cell.laid is none) }

// Whether this has each of the mosaic's cells just once, a row at a time.
pub spec fn Border.shows(self, mosaic: Mosaic) -> Bool {
  @ring.columns == mosaic.columns
    and @ring.rows == mosaic.rows.size
    and @cells.size == mosaic.rows.size * mosaic.columns
    and every i, cell in @cells {
      cell.shows(mosaic) and i == cell.row * mosaic.columns + cell.column
    }
}

pub spec fn Cell.shows(self, mosaic: Mosaic) -> Bool {
  0 <= @row < mosaic.rows.size
    and 0 <= @column < mosaic.columns
    and @wanted == mosaic.rows[@row].tiles[@column].color
    and @laid == mosaic.rows[@row].color_at(@column)
}

// Whether this has the design's cells, a row at a time, whatever is laid in them.
pub spec fn Border.has_design(self, design: Design) -> Bool {
  @ring.columns == design.columns
    and @ring.rows == design.rows.size
    and @cells.size == design.rows.size * design.columns
    and every i, cell in @cells {
      0 <= cell.row < design.rows.size
        and 0 <= cell.column < design.columns
        and i == cell.row * design.columns + cell.column
        and cell.wanted == design.rows[cell.row][cell.column]
    }
}

// Reads a mosaic the way that someone standing in front of it would.
import ./colors { Color }
import ./mosaic { Mosaic }
import ./ring { Ring }

// `wanted` is the design's color, and `laid` is the color of the tile that's there, if any.
pub data Cell { row: Int, column: Int, wanted: Color, laid: Color? }

pub data Border { ring: Ring, cells: List<Cell> }

pub fn border_of(mosaic: Mosaic) -> Border {
  var cells = List<Cell>()
  for index, row in mosaic.rows {
    for column, original in row.tiles {
      tile = row.tiles.first_where(tile => tile.place == :wall(column))
      cells.push(Cell { row: index, column, wanted: original.color, laid: tile?.color })
    }
  }

  Border { ring: Ring { columns: mosaic.columns, rows: mosaic.rows.size }, cells }
}

// Any tile of the design's color is right, wherever it was cut from.
pub fn Cell.is_wrong(self) -> Bool { @laid is some(color) and color != @wanted }

pub fn Border.wrong_count(self) -> Int { @cells.count(cell => cell.is_wrong()) }

pub fn Border.gap_count(self) -> Int { @cells.count(cell => cell.laid is none) }

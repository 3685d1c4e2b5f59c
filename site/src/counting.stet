// The page counts cells, and the rules are about tiles. These lemmas show that the counts agree.
import ./border { Cell }
import ./row { Row, Tile }

pub proof fn row_counts_agree(row: Row, cells: [Cell]) {
  require cells.size == row.tiles.size
  require every column, cell in cells {
    cell.column == column
      and cell.wanted == row.tiles[column].color
      and cell.laid == row.color_at(column)
  }

  claim cells.count(cell => cell.laid is none) == row.loose_count()
  claim cells.count(cell => cell.is_wrong()) == row.misplaced_count()

  cells_count_tiles(row, cells, row.tiles.size, _ => true)
  count_same(cells, cell => cell.laid is not none, cell => holds(cell, row.tiles, _ => true))
  prove cells.count(cell => cell.laid is none) + cells.count(cell => cell.laid is not none)
    == cells.size
  prove row.loose_count() + row.tiles.count(tile => tile.place is :wall(_)) == row.tiles.size
  cells_count_tiles(row, cells, row.tiles.size, tile => row.is_misplaced(tile))
  count_same(
    cells,
    cell => cell.is_wrong(),
    cell => holds(cell, row.tiles, tile => row.is_misplaced(tile)),
  )
}

// Of a row's first tiles, those in the wall that pass a test fill just that many cells.
proof fn cells_count_tiles(row: Row, cells: [Cell], first: Size, passes: fn(Tile) -> Bool) {
  require first <= row.tiles.size and cells.size == row.tiles.size
  require every column, cell in cells { cell.column == column }
  claim cells.count(cell => holds(cell, row.tiles[..first], passes))
    == row.tiles[..first].count(tile => tile.place is :wall(_) and passes(tile))

  if first > 0 {
    cells_count_tiles(row, cells, first - 1, passes)
    last = row.tiles[first - 1]
    if last.place is :wall(column) and passes(last) {
      count_differs_at(
        cells,
        column,
        cell => holds(cell, row.tiles[..first], passes),
        cell => holds(cell, row.tiles[..first - 1], passes),
      )
    }
  }
}

spec fn holds(cell: Cell, tiles: [Tile], passes: fn(Tile) -> Bool) -> Bool {
  any tile in tiles {
    tile.place is :wall(column) and column == cell.column and passes(tile)
  }
}

// The whole border and its sheets: how they're cut from a design, and how they're flipped back.
import ./colors { Color }
import ./row { Row, depth_for, is_flip }

// A border's colors. Rows go from the outside in, and columns go clockwise from the top.
pub data Design { columns: Size, rows: List<List<Color>> }
  where columns > 0 and every colors in rows { colors.size == columns }

// The depths, from `near` up to but not including `far`, at which a sheet has tiles in one row.
pub data Span { near: Int, far: Int }

// The outline of one sheet, with a span for each row, and the hinge that it's peeled off over.
pub data Stencil { hinge: Size, spans: List<Span> }

// `homes` has the hinge that each sheet was cut at.
pub type Mosaic {
  pub readonly columns: Size,
  pub readonly rows: List<Row>,
  pub readonly homes: List<Size>,
}
  claim @columns > 0
  claim every row in @rows { row.tiles.size == @columns }
  claim every home in @homes { home < @columns }
  claim every row in @rows {
    every tile in row.tiles {
      if tile.sheet() is some(sheet) { sheet < @homes.size }
    }
  }

// Starts from the finished design, and peels off a sheet for each stencil. Any stencils will do,
// and where two overlap, the first gets the tile.
pub fn Mosaic.cut(design: Design, stencils: [Stencil]) -> Mosaic {
  claim result.has_design(design) and result.is_on_course()

  columns = design.columns
  homes: List<Size> = stencils.map(stencil => stencil.hinge % columns)
  rows = List.filled_by(design.rows.size, index => {
    owners: List<Size?> = List.filled_by(
      columns,
      column => stencils.find_where(stencil => stencil.covers(index, column, columns)),
    )
    Row.cut(design.rows[index], owners, homes)
  })

  Mosaic { columns, rows, homes }
}

fn Stencil.covers(self, row: Size, column: Size, columns: Size) -> Bool {
  require column < columns

  span = @spans.get(row) else return false
  span.near <= depth_for(@hinge % columns, column, columns) < span.far
}

// The sheet in play, which is the first that still has a tile. It's none once the border is done.
pub fn Mosaic.top_sheet(self) -> Size? {
  claim (result is none) == every row in @rows { row.is_all_laid() }
  claim if result is some(sheet) { sheet < @homes.size and @has_tiles_on(sheet) }
  claim every earlier in 0..(result else @homes.size) { not @has_tiles_on(earlier) }

  for sheet in 0..@homes.size {
    invariant @has_laid_sheets_before(sheet)

    if @has_tiles_on(sheet) { return sheet }
  }

  none
}

fn Mosaic.has_tiles_on(self, sheet: Size) -> Bool {
  claim result == any row in @rows {
    any tile in row.tiles { tile.place is :paper(owner, _) and owner == sheet }
  }

  @rows.any(row => row.tiles.any(tile => tile.sheet() == sheet))
}

// Turns a sheet over at a hinge, in every row at once.
pub fn Mosaic.flipped(self, sheet: Size, hinge: Size) -> Mosaic {
  require hinge < @columns
  claim result.columns == @columns and result.homes == @homes and result.rows.size == @rows.size
  claim every index, row in @rows { is_flip(row, result.rows[index], sheet, hinge) }
  claim @loose_count() - result.loose_count() == @count_on(sheet) - result.count_on(sheet)

  Mosaic { ..copy self, rows: @rows.map(row => row.flipped(sheet, hinge)) }
}

pub proof fn first_with_tiles_is_on_top(mosaic: Mosaic, sheet: Size) {
  require mosaic.has_laid_sheets_before(sheet) and mosaic.count_on(sheet) > 0
  claim mosaic.top_sheet() == sheet

  prove mosaic.has_tiles_on(sheet) and sheet < mosaic.homes.size
}

// A flip that changes anything takes a tile off its sheet.
pub proof fn changes_are_counted(mosaic: Mosaic, sheet: Size, hinge: Size) {
  require hinge < mosaic.columns

  spec after = mosaic.flipped(sheet, hinge)
  claim after == mosaic or 0 <= after.count_on(sheet) < mosaic.count_on(sheet)

  prove every index, row in mosaic.rows {
    after.rows[index] == row or after.rows[index].count_on(sheet) < row.count_on(sheet)
  }
}

pub spec fn Mosaic.has_design(self, design: Design) -> Bool {
  @columns == design.columns and @rows.size == design.rows.size and every index, row in @rows {
    every home, tile in row.tiles { tile.color == design.rows[index][home] }
  }
}

pub spec fn Mosaic.has_laid_sheets_before(self, first: Int) -> Bool {
  every row in @rows {
    every tile in row.tiles {
      if tile.sheet() is some(sheet) { sheet >= first }
    }
  }
}

pub spec fn Mosaic.is_on_course(self) -> Bool {
  every row in @rows { row.is_on_course(@homes) }
}

// How many tiles are on paper, on all the sheets together.
pub spec fn Mosaic.loose_count(self) -> Int { @rows.sum(row => row.loose_count()) }

pub spec fn Mosaic.misplaced_count(self) -> Int { @rows.sum(row => row.misplaced_count()) }

pub spec fn Mosaic.count_on(self, sheet: Size) -> Int { @rows.sum(row => row.count_on(sheet)) }

// Whether all that has happened since `earlier` is that some tiles went from paper to the wall.
pub spec fn Mosaic.follows_from(self, earlier: Mosaic) -> Bool {
  @columns == earlier.columns
    and @homes == earlier.homes
    and @rows.size == earlier.rows.size
    and every index, row in @rows {
      every i, tile in row.tiles {
        was = earlier.rows[index].tiles[i]
        tile.color == was.color
          and (tile.place == was.place or (was.place is :paper(_, _) and tile.place is :wall(_)))
      }
    }
}

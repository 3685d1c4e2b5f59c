// One row of the border. It's a ring, so its last column is next to its first. A flip never moves a
// tile to another row, which lets each row keep the game's rules by itself.
import ./colors { Color }

// A tile is in the wall or on a sheet of paper, and there's nowhere else for it to be. Its depth is
// how many columns lie between it and the leading edge that the sheet was dealt with.
pub type Place = wall(column: Size) | paper(sheet: Size, depth: Size)

pub data Tile { color: Color, place: Place }

// The tiles stay in the design's order wherever they go, so `tiles[c]` was cut from column c.
pub type Row { pub readonly tiles: List<Tile> }
  // No cell of the wall holds two tiles, and nor does any spot on a sheet.
  claim every i, a in @tiles {
    every j, b in @tiles { i == j or a.place != b.place }
  }
  claim every tile in @tiles {
    match tile.place {
      :wall(column) => column < @tiles.size
      :paper(_, depth) => depth < @tiles.size
    }
  }

// The column that a tile comes down on. Hinge h is the joint just before column h, so a tile that
// rides over column h - 1 - depth lands on column h + depth.
pub fn landing_column(hinge: Size, depth: Size, columns: Size) -> Size {
  require hinge < columns and depth < columns
  claim result == (hinge + depth) % columns

  if depth < columns - hinge { hinge + depth } else { depth - (columns - hinge) }
}

// The depth at which a tile has to ride, if it's to land on `column` from this hinge.
pub fn depth_for(hinge: Size, column: Size, columns: Size) -> Size {
  require hinge < columns and column < columns
  claim result < columns and landing_column(hinge, result, columns) == column

  if column >= hinge { column - hinge } else { columns - (hinge - column) }
}

// Lifts each column's tile onto the sheet that `owners` names for it, or else leaves it in the
// wall. Sheet s is peeled off over `hinges[s]`, which is a flip run backward.
pub fn Row.cut(design: [Color], owners: [Size?], hinges: [Size]) -> Row {
  require owners.size == design.size
  require every owner in owners {
    if owner is some(sheet) { sheet < hinges.size }
  }

  require every hinge in hinges { hinge < design.size }
  claim result.tiles.size == design.size
  claim every column, tile in result.tiles { tile.color == design[column] }
  claim every column, tile in result.tiles { tile.sheet() == owners[column] }
  claim result.is_on_course(hinges)

  Row {
    tiles: List.filled_by(design.size, column => Tile {
      color: design[column],
      place: match owners[column] {
        some(sheet) => :paper(sheet, depth_for(hinges[sheet], column, design.size))
        none => :wall(column)
      },
    }),
  }
}

// The sheet that the tile is on, or none if it's in the wall.
pub fn Tile.sheet(self) -> Size? {
  claim match @place {
    :wall(_) => result is none
    :paper(sheet, _) => result == sheet
  }

  if @place is :paper(sheet, _) { sheet } else { none }
}

pub fn Row.is_free(self, column: Size) -> Bool {
  claim result == every tile in @tiles { tile.place != :wall(column) }

  not @tiles.any(tile => tile.place == :wall(column))
}

// The color of the tile that's in this cell of the wall, or none if it's a gap.
pub fn Row.color_at(self, column: Size) -> Color? {
  claim (result is none) == @is_free(column)
  claim every tile in @tiles {
    if tile.place == :wall(column) { result == tile.color }
  }

  @tiles.first_where(tile => tile.place == :wall(column))?.color
}

// Turns a sheet over at a hinge. Its tiles stick wherever they come down on an empty cell.
pub fn Row.flipped(self, sheet: Size, hinge: Size) -> Row {
  require hinge < @tiles.size
  claim is_flip(self, result, sheet, hinge)
  claim @loose_count() - result.loose_count() == @count_on(sheet) - result.count_on(sheet)

  Row { tiles: @tiles.map(tile => Tile { ..tile, place: @place_after(tile.place, sheet, hinge) }) }
}

fn Row.place_after(self, place: Place, sheet: Size, hinge: Size) -> Place {
  if place is :paper(owner, depth) and owner == sheet {
    column = landing_column(hinge, depth, @tiles.size)
    if @is_free(column) { return :wall(column) }
  }

  place
}

// The whole rule of a flip. No tile is added, lost or recolored. One on the flipped sheet moves to
// its mirror image's cell if that was empty, and every other tile stays exactly where it was.
pub spec fn is_flip(before: Row, after: Row, sheet: Size, hinge: Size) -> Bool {
  after.tiles.size == before.tiles.size and every i, tile in before.tiles {
    after.tiles[i].color == tile.color and match tile.place {
      :paper(owner, depth)
        if owner == sheet and before.is_free(landing_column(hinge, depth, before.tiles.size)) =>
          after.tiles[i].place == :wall(landing_column(hinge, depth, before.tiles.size))
      else => after.tiles[i].place == tile.place
    }
  }
}

// Whether each tile is in the cell that it was cut from, or would land there from its sheet's
// hinge.
pub spec fn Row.is_on_course(self, hinges: [Size]) -> Bool {
  every home, tile in @tiles {
    match tile.place {
      :wall(column) => column == home
      :paper(sheet, depth) => sheet < hinges.size
        and hinges[sheet] < @tiles.size
        and landing_column(hinges[sheet], depth, @tiles.size) == home
    }
  }
}

// A row has a gap exactly when one of its tiles is still on paper. So no tile is ever left without
// room, and no gap without a tile.
pub proof fn gaps_match_loose_tiles(row: Row) {
  claim row.is_full() == row.is_all_laid()

  if row.is_full() {
    pigeonhole(range_list(0, row.tiles.size), column => column, row.tiles.map(column_key))
  } else if row.is_all_laid() {
    pigeonhole_in_range(row.tiles, column_key, 0, row.tiles.size)
  }
}

pub spec fn Row.is_full(self) -> Bool {
  every column in 0..@tiles.size { not @is_free(column) }
}

pub spec fn Row.is_all_laid(self) -> Bool {
  every tile in @tiles { tile.sheet() is none }
}

pub spec fn Row.loose_count(self) -> Int { @tiles.count(tile => tile.place is :paper(_, _)) }

pub spec fn Row.count_on(self, sheet: Size) -> Int { @tiles.count(tile => tile.sheet() == sheet) }

// Whether the tile is in the wall, in a cell where the design has another color.
pub spec fn Row.is_misplaced(self, tile: Tile) -> Bool {
  tile.place is :wall(column) and column < @tiles.size and tile.color != @tiles[column].color
}

pub spec fn Row.misplaced_count(self) -> Int { @tiles.count(tile => @is_misplaced(tile)) }

spec fn column_key(tile: Tile) -> Int {
  if tile.place is :wall(column) { column } else { -1 }
}

import ./row { Tile }

fn all_tiles(mosaic: Mosaic) -> List<Tile> { mosaic.rows.flat_map(row => row.tiles) }

// The depths of a sheet's tiles, row by row.
fn outline(mosaic: Mosaic, sheet: Int) -> List<List<Int>> {
  mosaic.rows.map(row => row.tiles.filter_map(tile => depth_on(tile, sheet)).sorted())
}

fn depth_on(tile: Tile, sheet: Int) -> Int? {
  if tile.place is :paper(owner, depth) and owner == sheet { depth } else { none }
}

test "every wall starts about half finished, with tiles on every sheet" (level: Level, seed: Int) {
  tiles = all_tiles(deal(level, seed))
  expect 40 <= 100 * tiles.count(tile => tile.sheet() is none) / tiles.size <= 60
  for sheet in 0..level.sheets { expect tiles.count(tile => tile.sheet() == sheet) >= 20 }
}

test "every wall can be made perfect with one flip for each sheet" (level: Level, seed: Int) {
  var mosaic = deal(level, seed)
  for sheet in 0..level.sheets {
    expect mosaic.top_sheet() == sheet
    mosaic = mosaic.flipped(sheet, mosaic.homes[sheet])
  }

  expect mosaic.rows == Mosaic.cut(designs.design(level), []).rows
}

test "the first gap is never less than two seconds away" (level: Level, seed: Int) {
  expect F64(deal(level, seed).homes[0]) / level.pace >= 2.0
}

test "sheets have blank paper in front only on walls that have a margin" (level: Level, seed: Int) {
  mosaic = deal(level, seed)
  for sheet in 0..level.sheets {
    blank = outline(mosaic, sheet).map(depths => depths[0]).min() else panic("no rows")
    expect blank <= level.margin and (blank > 0) == (level.margin > 0)
  }
}

test "each sheet in Athens has a twin that's its mirror image" (seed: Int) {
  mosaic = deal(:athens, seed)
  outlines = List.filled_by(6, sheet => outline(mosaic, sheet))
  for shape in outlines {
    twin = shape.map(depths => depths.map(depth => 6 - depth).sorted())
    expect twin != shape and outlines.has(twin)
  }
}

test "the later walls' twins are mirror images too, apart from their blank paper" (seed: Int) {
  for level in [Level.ravenna, :antioch] {
    mosaic = deal(level, seed)
    outlines = List.filled_by(level.sheets, sheet => trimmed(outline(mosaic, sheet)))
    for shape in outlines {
      twin = trimmed(shape.map(depths => depths.map(depth => -depth).sorted()))
      expect twin != shape and outlines.has(twin)
    }
  }
}

fn trimmed(shape: [List<Int>]) -> List<List<Int>> {
  blank = shape.map(depths => depths[0]).min() else panic("no rows")
  shape.map(depths => depths.map(depth => depth - blank))
}

test "each sheet has a gap to itself, except where two share one" (level: Level, seed: Int) {
  mosaic = deal(level, seed)
  for row in mosaic.rows {
    var gaps = 0
    for column in 0..mosaic.columns {
      if row.is_free(column) and not row.is_free((column + 1) % mosaic.columns) { gaps += 1 }
    }

    expect gaps == if level is :carthage | :alexandria { level.sheets / 2 } else { level.sheets }
  }
}

expect deal(:ostia, 1) != deal(:ostia, 2)

// The joints at which all of a sheet's tiles would stick.
fn exact_fits(mosaic: Mosaic, sheet: Int) -> List<Int> {
  shape = outline(mosaic, sheet)
  gaps = mosaic.rows.map(row => List.filled_by(mosaic.columns, column => row.is_free(column)))
  List.filled_by(mosaic.columns, hinge => hinge).filter(hinge => {
    List
      .filled_by(shape.size, row => row)
      .all(row => shape[row].all(depth => gaps[row][(hinge + depth) % mosaic.columns]))
  })
}

test "a player who flips at the first exact fit makes Ostia perfect in four flips" {
  set_time_limit(240s)
  perfect = Mosaic.cut(designs.design(:ostia), []).rows
  for seed in 0..2000 {
    var mosaic = deal(:ostia, seed), edge = 0
    for sheet in 0..4 {
      fits = exact_fits(mosaic, sheet)
      edge = fits.first_where(hinge => hinge >= edge) else fits[0]
      mosaic = mosaic.flipped(sheet, edge)
    }

    expect mosaic.rows == perfect
  }
}

test "a sheet fits exactly only where it was cut, on each wall whose gaps aren't shared" {
  set_time_limit(240s)
  (level, tiles) = each(
    (Level.ostia, 27),
    (Level.knossos, 34),
    (Level.athens, 25),
    (Level.pompeii, 25),
    (Level.ravenna, 25),
    (Level.antioch, 29),
  )
  for seed in 0..2000 {
    mosaic = deal(level, seed)
    shapes = List.filled_by(level.sheets, sheet => trimmed(outline(mosaic, sheet)))
    for sheet, shape in shapes {
      expect exact_fits(mosaic, sheet) == [mosaic.homes[sheet]]
      expect shapes.count(other => other == shape) == 1 and shape.sum(row => row.size) == tiles
      twin = trimmed(shape.map(depths => depths.map(depth => -depth).sorted()))
      if level is :athens | :ravenna | :antioch { expect shapes.has(twin) }
    }
  }
}

// What a player can count on, stated from their side. Nothing here runs, and all of it is proved.
import json
import ./border { Border, Cell }
import ./designs
import ./levels { Level }
import ./mosaic { Design, Mosaic, Stencil }
import ./portfolio { Portfolio, Work, read_portfolio }
import ./round { Glued, Round }
import ./row { depth_for, gaps_match_loose_tiles, is_flip, landing_column }

// A flip mirrors the sheet, in the two lists that the page draws. A tile that comes down on a gap
// leaves the sheet and shows there, and one that comes down on another tile rides back.
pub proof fn drawn_tiles_land_mirrored(
  before: Round,
  sheet: Size,
  hinge: Int,
  tile: Glued,
  cell: Cell,
) {
  require before.in_hand == sheet
  require before.tiles_on(sheet).has(tile) and before.border().cells.has(cell)
  require comes_down_on(tile, cell, hinge, before.mosaic.columns)

  spec after = slapped(before, hinge)
  claim after.border().cells.has(Cell { ..cell, laid: cell.laid else tile.color })
  claim after.tiles_on(sheet).has(tile) == (cell.laid is not none)

  columns = before.mosaic.columns
  offcut = before.offcut_of(sheet)
  prove tile.is_on(before.mosaic, sheet, offcut) and cell.shows(before.mosaic)
  prove 0 <= tile.depth + offcut < columns
  dealt_hinge = (hinge - offcut).floor_mod(columns)
  offcut_cancels(hinge, offcut, tile.depth + offcut, columns)
  prove cell.column == landing_column(dealt_hinge, tile.depth + offcut, columns)
  prove is_flip(before.mosaic.rows[cell.row], after.mosaic.rows[cell.row], sheet, dealt_hinge)
  prove Cell { ..cell, laid: cell.laid else tile.color }.shows(after.mosaic)
  prove tile.is_on(after.mosaic, sheet, offcut) == (cell.laid is not none)
}

// A cell that no tile comes down on looks just as it did.
pub proof fn other_cells_are_untouched(before: Round, sheet: Size, hinge: Int, cell: Cell) {
  require before.in_hand == sheet and before.border().cells.has(cell)
  require every tile in before.tiles_on(sheet) {
    not comes_down_on(tile, cell, hinge, before.mosaic.columns)
  }

  spec after = slapped(before, hinge)
  claim after.border().cells.has(cell)

  columns = before.mosaic.columns
  offcut = before.offcut_of(sheet)
  dealt_hinge = (hinge - offcut).floor_mod(columns)
  prove cell.shows(before.mosaic)
  prove every depth in 0..columns {
    landing_column(dealt_hinge, depth, columns) == (hinge + (depth - offcut)).floor_mod(columns)
  } by {
    offcut_cancels(hinge, offcut, depth, columns)
  }

  prove every tile in before.mosaic.rows[cell.row].tiles {
    if tile.place is :paper(owner, depth) and owner == sheet {
      glued = Glued { row: cell.row, depth: depth - offcut, color: tile.color }
      before.tiles_on(sheet).has(glued)
        and not comes_down_on(glued, cell, hinge, columns)
        and landing_column(dealt_hinge, depth, columns) != cell.column
    }
  }

  prove is_flip(before.mosaic.rows[cell.row], after.mosaic.rows[cell.row], sheet, dealt_hinge)
  prove cell.shows(after.mosaic)
}

// A tile comes down on the same column, whether it's counted from the dealt edge or the trimmed
// one.
proof fn offcut_cancels(hinge: Int, offcut: Size, depth: Size, columns: Size) {
  require depth < columns
  claim landing_column((hinge - offcut).floor_mod(columns), depth, columns)
    == (hinge + (depth - offcut)).floor_mod(columns)
}

// Whether the cell is as far in front of the hinge as the tile is behind it, on any lap.
spec fn comes_down_on(tile: Glued, cell: Cell, hinge: Int, columns: Int) -> Bool {
  require columns > 0

  cell.row == tile.row and cell.column == (hinge + tile.depth).floor_mod(columns)
}

fn slapped(take round: Round, hinge: Int) -> Round {
  round.slap(hinge)
  round
}

// After a flip that sticks a tile, and any number that find no room, a peel leaves the wall and
// every sheet just as they were, with the same sheet in hand, on the same paper. It returns whether
// it came to that.
pub fn flip_and_peel(edit round: Round, hinge: Int, misses: [Int]) -> Bool {
  require round.peels < 3 and round.in_hand is not none
  claim if result {
    round.mosaic == old round.mosaic
      and round.in_hand == old round.in_hand
      and round.trimmed == old round.trimmed
      and round.peels == old round.peels + 1
      and round.flips >= old round.flips + 1
      and not round.has_wet_tiles()
  }

  before = round.mosaic
  round.slap(hinge)
  round.lift()
  after = round.mosaic
  if after == before { return false }

  for miss in misses {
    round.slap(miss)
    round.lift()
    if round.mosaic != after { return false }
  }

  round.peel()
  true
}

// A tile that has set is in the same cell of the wall, whatever is wet around it.
pub proof fn set_tiles_are_in_the_wall(round: Round, cell: Cell) {
  require cell.shows(round.dry.mosaic) and cell.laid is not none
  claim round.border().cells.has(cell)
}

// However badly the game has gone, the sheets run out exactly when the last gap is filled.
pub proof fn ends_when_full(mosaic: Mosaic) {
  claim (mosaic.top_sheet() is none) == every row in mosaic.rows { row.is_full() }

  prove every row in mosaic.rows { row.is_full() == row.is_all_laid() } by {
    gaps_match_loose_tiles(row)
  }
}

// However badly the game has gone, it isn't stuck. Each tile on paper has a joint at which it
// sticks.
pub proof fn no_tile_is_stranded(mosaic: Mosaic, sheet: Size, index: Size, i: Size) {
  require index < mosaic.rows.size and i < mosaic.columns
  require mosaic.rows[index].tiles[i].sheet() == sheet
  claim any hinge in 0..mosaic.columns {
    mosaic.flipped(sheet, hinge).rows[index].tiles[i].place is :wall(_)
  }

  row = mosaic.rows[index]
  gaps_match_loose_tiles(row)
  if row.tiles[i].place is :paper(_, depth)
      and range_list(0, mosaic.columns).first_where(column => row.is_free(column)) is some(gap) {
    hinge = depth_for(depth, gap, mosaic.columns)
    prove mosaic.flipped(sheet, hinge).rows[index].tiles[i].place is :wall(_)
  }
}

// The gallery draws just the border that the player finished, and its score counts every mistake.
pub proof fn saved_border_keeps_mistakes(level: Level, round: Round, work: Work, shown: Border?) {
  require round.is_finished() and round.dealt.has_design(designs.design(level))
  require work == Work(level, round) and shown == work.border()
  claim work.is_valid() and shown == round.border()
  claim work.score.wrong == round.mosaic.misplaced_count()

  finished = round.border()
  prove round.mosaic.has_design(designs.design(level))
  if shown is some(border) {
    same_tiles_same_border(designs.design(level), border, finished)
  }
}

proof fn same_tiles_same_border(design: Design, a: Border, b: Border) {
  require a.has_design(design) and b.has_design(design)
  require every i, cell in a.cells { cell.laid == b.cells[i].laid }
  claim a == b
}

pub proof fn saved_gallery_reads_back(portfolio: Portfolio) {
  claim read_portfolio(json.encode(portfolio)) == portfolio
}

// Whatever the design and the stencils, flipping each sheet once where it was cut gives the design.
pub proof fn perfect_is_possible(design: Design, stencils: [Stencil]) {
  spec start = Mosaic.cut(design, stencils)
  spec end = played_well(start, start.homes.size)
  claim every index, colors in design.rows {
    every column, color in colors {
      end.rows[index].tiles[column].place == :wall(column)
        and end.rows[index].tiles[column].color == color
    }
  }

  stays_on_course(design, start, start.homes.size)
}

// The mosaic after each of its first sheets has been flipped at the hinge that it was cut at.
spec fn played_well(start: Mosaic, sheets: Size) -> Mosaic {
  require sheets <= start.homes.size
  claim result.columns == start.columns
    and result.homes == start.homes
    and result.rows.size == start.rows.size

  if sheets == 0 { return start }
  played_well(start, sheets - 1).flipped(sheets - 1, start.homes[sheets - 1])
}

proof fn stays_on_course(design: Design, start: Mosaic, sheets: Size) {
  require sheets <= start.homes.size and start.has_design(design) and start.is_on_course()

  spec now = played_well(start, sheets)
  claim now.has_design(design) and now.is_on_course() and now.has_laid_sheets_before(sheets)

  if sheets > 0 { stays_on_course(design, start, sheets - 1) }
}

// One attempt at a wall: which sheet is in hand, and what its flips and peels have done.
import ./border { Border, Cell, border_of, newly_filled }
import ./colors { Color }
import ./mosaic { Mosaic, changes_are_counted, first_with_tiles_is_on_top }
import ./score { Peels, Score, most_peels }

// A tile as it's drawn. Its depth is counted from the leading edge that its sheet has now.
pub data Glued { row: Int, depth: Int, color: Color }

// What's left of a sheet's paper, in columns. `offcut` is how many have been cut off its front.
// Trimming moves the edge up to the tiles, and never touches a tile.
pub data Paper { offcut: Size, width: Size }

// The cells that a flip filled, and how many tiles rode back on the paper.
pub data FlipReport { stuck: List<Cell>, returned: Int }

pub type Move = flipped(FlipReport) | peeled(tiles: Int)

// A round's `mosaic` and `trimmed`, as they were before a flip.
pub data Snapshot { mosaic: Mosaic, trimmed: Paper? = none }

// `trimmed` is the paper in hand once it's been trimmed. `dry` is what a peel restores: it has the
// wet tiles still on their sheet, so its wall has just those that have set.
pub type Round {
  pub readonly dealt: Mosaic,
  pub readonly mosaic: Mosaic,
  pub readonly in_hand: Size?,
  pub readonly trimmed: Paper? = none,
  pub readonly dry: Snapshot,
  pub readonly flips: Int = 0,
  pub readonly peels: Peels = 0,
  pub readonly last_move: Move? = none,
}
  claim @mosaic.follows_from(@dealt)
  claim @dry.mosaic.follows_from(@dealt) and @mosaic.follows_from(@dry.mosaic)
  // A game has at most three peels, and no tile is wet once they're spent.
  claim @peels <= 3 and (@peels < 3 or @dry.mosaic == @mosaic)
  // No sheet is put away while it has a tile.
  claim @mosaic.has_laid_sheets_before(@in_hand else @mosaic.homes.size)
  // No tile is left hanging off the paper, in hand or after a peel.
  claim if @in_hand is some(sheet) and @trimmed is some(paper) { paper.holds(@mosaic, sheet) }
  claim if @mosaic != @dry.mosaic
      and @dry.mosaic.top_sheet() is some(sheet)
      and @dry.trimmed is some(paper) {
        paper.holds(@dry.mosaic, sheet)
      }
  // Only a lift or a peel changes the paper in hand.
  claim every method except [lift, peel] { @trimmed == old @trimmed }
  // Nothing that's done to a round moves a tile that has set, or changes the design.
  claim every method {
    @dry.mosaic.follows_from(old @dry.mosaic) and @dealt == old @dealt
  }
  // Only a peel takes a tile out of the wall.
  claim every method except [peel] { @mosaic.follows_from(old @mosaic) and @peels == old @peels }

pub fn Round.new(dealt: Mosaic) -> Round {
  claim result.dealt == dealt and result.mosaic == dealt and result.in_hand == dealt.top_sheet()
  claim result.flips == 0 and result.peels == 0 and result.last_move is none
  claim result.trimmed is none and result.dry.mosaic == dealt

  Round { dealt, mosaic: dealt, dry: Snapshot { mosaic: dealt }, in_hand: dealt.top_sheet() }
}

pub fn Round.border(self) -> Border {
  claim result.shows(@mosaic)
  claim every cell: Cell { result.cells.has(cell) == cell.shows(@mosaic) }
  claim result.gap_count() == @mosaic.loose_count()
  claim result.wrong_count() == @mosaic.misplaced_count()

  border_of(@mosaic)
}

pub fn Round.score(self) -> Score {
  claim result.tiles == @dealt.loose_count() and result.wrong == @mosaic.misplaced_count()
  claim result.flips == @flips and result.peels == @peels

  Score {
    tiles: border_of(@dealt).gap_count(),
    wrong: @border().wrong_count(),
    flips: @flips,
    peels: @peels,
  }
}

pub fn Round.peels_left(self) -> Int {
  claim result == 3 - @peels

  most_peels - @peels
}

pub fn Round.has_wet_tiles(self) -> Bool { @mosaic != @dry.mosaic }

pub fn Round.wet_cells(self) -> List<Cell> {
  claim every cell: Cell {
    result.has(cell) == (cell.shows(@mosaic) and not cell.shows(@dry.mosaic))
  }

  claim result.count(cell => cell.is_wrong())
    == @mosaic.misplaced_count() - @dry.mosaic.misplaced_count()

  newly_filled(@dry.mosaic, @mosaic)
}

pub fn Round.tiles_on(self, sheet: Size) -> List<Glued> {
  claim every glued: Glued {
    result.has(glued) == glued.is_on(@mosaic, sheet, @offcut_of(sheet))
  }

  claim result.size == @mosaic.count_on(sheet)

  glued_to(@mosaic, sheet, @offcut_of(sheet))
}

// How many columns have been cut off the front of a sheet.
pub fn Round.offcut_of(self, sheet: Size) -> Size {
  if @in_hand == sheet and @trimmed is some(paper) { paper.offcut } else { 0 }
}

// A sheet's width in columns, which stays the same as its tiles come off, until it's trimmed.
pub fn Round.width_of(self, sheet: Size) -> Int {
  claim every glued in @tiles_on(sheet) { 0 <= glued.depth < result }

  if @in_hand == sheet and @trimmed is some(paper) { return paper.width }
  prove every glued in @tiles_on(sheet) {
    glued.is_on(@dealt, sheet, 0) and glued_to(@dealt, sheet, 0).has(glued)
  }

  glued_to(@dealt, sheet, 0).map(tile => tile.depth + 1).max() else 0
}

// Presses the sheet into the wall. It stays in hand until it's lifted, even if it's now bare.
pub fn Round.slap(edit self, hinge: Int) {
  claim match old @in_hand {
    some(sheet) => @mosaic
        == (old @mosaic).flipped(sheet, (hinge - @offcut_of(sheet)).floor_mod(@mosaic.columns))
      and @in_hand == sheet
      and @flips == old @flips + 1
    none => identical(self, old self)
  }

  claim if old @in_hand is some(sheet) {
    @last_move is some(:flipped(report)) and report.is_true_of(old @mosaic, @mosaic, sheet)
  }

  // The tiles that stick are wet if a peel is left, and those that were wet set.
  claim if @mosaic == old @mosaic {
    @dry == old @dry
  } else {
    @dry.mosaic == (if @peels < 3 { old @mosaic } else { @mosaic }) and @dry.trimmed == @trimmed
  }

  sheet = @in_hand else return
  before = @mosaic

  // The mosaic counts depths from the edge that was dealt, which would land short of this hinge.
  dealt_hinge = (hinge - @offcut_of(sheet)).floor_mod(@mosaic.columns)
  @mosaic = @mosaic.flipped(sheet, dealt_hinge)
  proof changes_are_counted(before, sheet, dealt_hinge)
  @flips += 1
  if @mosaic != before {
    proof first_with_tiles_is_on_top(before, sheet)
    @dry = Snapshot {
      mosaic: if @peels < most_peels { before } else { @mosaic },
      trimmed: @trimmed,
    }
  }

  @last_move =
    :flipped(FlipReport { stuck: newly_filled(before, @mosaic), returned: @tiles_on(sheet).size })
}

// Brings the sheet back for another pass, or takes the next one if it's bare. One that comes back
// is trimmed if any of its tiles stuck.
pub fn Round.lift(edit self) {
  claim @in_hand == @mosaic.top_sheet()
  claim @mosaic == old @mosaic and @flips == old @flips and @last_move == old @last_move
  claim @dry == old @dry
  claim if @in_hand != old @in_hand {
    @trimmed is none
  } else if @in_hand is some(sheet) and @has_scraps() {
    @trimmed is some(paper) and paper.is_trimmed_to(@mosaic, sheet)
  } else {
    @trimmed == old @trimmed
  }

  next = @mosaic.top_sheet()
  if next != @in_hand {
    @in_hand = next
    @trimmed = none
  } else if next is some(sheet) and @has_scraps() {
    @trimmed = paper_under(@mosaic, sheet)
  }
}

// Whether the last move was a flip that stuck some tiles, and left others on the paper.
pub fn Round.has_scraps(self) -> Bool {
  @last_move is some(:flipped(report)) and report.stuck.size > 0 and report.returned > 0
}

// The columns from a sheet's first tile to its last.
fn paper_under(mosaic: Mosaic, sheet: Size) -> Paper {
  proved require mosaic.count_on(sheet) > 0
  claim result.is_trimmed_to(mosaic, sheet)

  tiles = glued_to(mosaic, sheet, 0)
  depths = tiles.map(tile => tile.depth)
  (first, last) = (depths.min() else never, depths.max() else never)

  // Each of the sheet's tiles is in that list, and so lies between those two.
  prove every index, row in mosaic.rows {
    every tile in row.tiles {
      if tile.place is :paper(owner, depth) and owner == sheet {
        tiles.has(Glued { row: index, depth, color: tile.color })
      }
    }
  }

  Paper { offcut: first, width: last - first + 1 }
}

// Takes each wet tile back to its spot on the paper, and that sheet back in hand as it was.
pub fn Round.peel(edit self) {
  claim @mosaic == old @dry.mosaic and @dry == old @dry and @flips == old @flips
  claim if old @mosaic == old @dry.mosaic {
    identical(self, old self)
  } else {
    @peels == old @peels + 1
      and @in_hand == @mosaic.top_sheet()
      and @trimmed == old @dry.trimmed
      and @last_move is some(:peeled(tiles))
      and tiles == @mosaic.loose_count() - (old @mosaic).loose_count()
  }

  if not @has_wet_tiles() { return }
  @last_move = :peeled(@wet_cells().size)
  @mosaic = @dry.mosaic
  @in_hand = @mosaic.top_sheet()
  @trimmed = @dry.trimmed
  @peels += 1
}

// The last gap is filled, but the player may want to peel that flip off.
pub fn Round.is_waiting(self) -> Bool {
  claim result == (@in_hand is none and @mosaic.misplaced_count() > @dry.mosaic.misplaced_count())

  // The player is never kept waiting without a peel to use.
  claim if result { @has_wet_tiles() and @peels < 3 }

  @in_hand is none and @wet_cells().count(cell => cell.is_wrong()) > 0
}

pub fn Round.is_finished(self) -> Bool { @in_hand is none and not @has_wet_tiles() }

pub fn Round.let_set(edit self) {
  claim identical(self, Round { ..old self, dry: Snapshot { ..old @dry, mosaic: @mosaic } })

  @dry.mosaic = @mosaic
}

pub fn FlipReport.wrong_count(self) -> Int { @stuck.count(cell => cell.is_wrong()) }

fn glued_to(mosaic: Mosaic, sheet: Size, offcut: Size) -> List<Glued> {
  claim every glued: Glued { result.has(glued) == glued.is_on(mosaic, sheet, offcut) }
  claim result.size == mosaic.count_on(sheet)

  var tiles = List<Glued>()
  for index, row in mosaic.rows {
    for tile in row.tiles {
      if tile.place is :paper(owner, depth) and owner == sheet {
        tiles.push(Glued { row: index, depth: depth - offcut, color: tile.color })
      }
    }
  }

  tiles
}

pub spec fn Glued.is_on(self, mosaic: Mosaic, sheet: Size, offcut: Size) -> Bool {
  0 <= @row < mosaic.rows.size and any tile in mosaic.rows[@row].tiles {
    tile.color == @color
      and tile.place is :paper(owner, depth)
      and owner == sheet
      and depth == @depth + offcut
  }
}

// Whether each of the sheet's tiles has this paper under it.
pub spec fn Paper.holds(self, mosaic: Mosaic, sheet: Size) -> Bool {
  every row in mosaic.rows {
    every tile in row.tiles {
      if tile.place is :paper(owner, depth) and owner == sheet {
        @offcut <= depth < @offcut + @width
      }
    }
  }
}

// Whether it also has no blank column at either end.
pub spec fn Paper.is_trimmed_to(self, mosaic: Mosaic, sheet: Size) -> Bool {
  @holds(mosaic, sheet)
    and has_tile_at(mosaic, sheet, @offcut)
    and has_tile_at(mosaic, sheet, @offcut + @width - 1)
}

pub spec fn has_tile_at(mosaic: Mosaic, sheet: Size, wanted: Int) -> Bool {
  any row in mosaic.rows {
    any tile in row.tiles {
      tile.place is :paper(owner, depth) and owner == sheet and depth == wanted
    }
  }
}

// Whether this is a true account of a flip. Each of the sheet's tiles stuck or rode back.
pub spec fn FlipReport.is_true_of(self, before: Mosaic, after: Mosaic, sheet: Size) -> Bool {
  @returned == after.count_on(sheet)
    and @stuck.size + @returned == before.count_on(sheet)
    and @wrong_count() == after.misplaced_count() - before.misplaced_count()
    and every cell: Cell {
      @stuck.has(cell) == (cell.shows(after) and not cell.shows(before))
    }
}

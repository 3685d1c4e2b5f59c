// One attempt at a wall: which sheet is in hand, and what its flips have done.
import ./border { Border, Cell, border_of, newly_filled }
import ./colors { Color }
import ./mosaic { Mosaic }
import ./score { Score }

pub data Glued { row: Int, depth: Int, color: Color }

// The cells that a flip filled, and how many tiles rode back on the paper.
pub data Landing { stuck: List<Cell>, returned: Int }

pub type Round {
  pub readonly dealt: Mosaic,
  pub readonly mosaic: Mosaic,
  pub readonly in_hand: Size?,
  pub readonly flips: Int = 0,
  pub readonly last_landing: Landing? = none,
}
  claim @mosaic.follows_from(@dealt)
  // No sheet is put away while it has a tile.
  claim @mosaic.has_laid_sheets_before(@in_hand else @mosaic.homes.size)
  // Nothing that's done to a round takes a tile out of the wall, or changes the design.
  claim every method { @mosaic.follows_from(old @mosaic) and @dealt == old @dealt }

pub fn Round.new(dealt: Mosaic) -> Round {
  claim result.dealt == dealt and result.mosaic == dealt and result.in_hand == dealt.top_sheet()
  claim result.flips == 0 and result.last_landing is none

  Round { dealt, mosaic: dealt, in_hand: dealt.top_sheet() }
}

pub fn Round.border(self) -> Border {
  claim result.shows(@mosaic)
  claim every cell: Cell { result.cells.has(cell) == cell.shows(@mosaic) }
  claim result.gap_count() == @mosaic.loose_count()
  claim result.wrong_count() == @mosaic.misplaced_count()

  border_of(@mosaic)
}

pub fn Round.score(self) -> Score {
  claim result.tiles == @dealt.loose_count() and result.wrong == @mosaic.misplaced_count()
  claim result.flips == @flips

  Score { tiles: border_of(@dealt).gap_count(), wrong: @border().wrong_count(), flips: @flips }
}

pub fn Round.tiles_on(self, sheet: Size) -> List<Glued> {
  claim every glued: Glued { result.has(glued) == glued.is_on(@mosaic, sheet) }
  claim result.size == @mosaic.count_on(sheet)

  glued_to(@mosaic, sheet)
}

// A sheet's width in columns, which stays the same as its tiles come off.
pub fn Round.width_of(self, sheet: Size) -> Int {
  claim every glued in @tiles_on(sheet) { glued.depth < result }

  prove every glued in @tiles_on(sheet) {
    glued.is_on(@dealt, sheet) and glued_to(@dealt, sheet).has(glued)
  }

  glued_to(@dealt, sheet).map(tile => tile.depth + 1).max() else 0
}

// Presses the sheet into the wall. It stays in hand until it's lifted, even if it's now bare.
pub fn Round.slap(edit self, hinge: Int) {
  claim match old @in_hand {
    some(sheet) => @mosaic == (old @mosaic).flipped(sheet, hinge.floor_mod(@mosaic.columns))
      and @in_hand == sheet
      and @flips == old @flips + 1
    none => identical(self, old self)
  }

  claim if old @in_hand is some(sheet) {
    @last_landing is some(landing) and landing.reports(old @mosaic, @mosaic, sheet)
  }

  sheet = @in_hand else return
  before = @mosaic
  @mosaic = @mosaic.flipped(sheet, hinge.floor_mod(@mosaic.columns))
  @flips += 1
  @last_landing = Landing { stuck: newly_filled(before, @mosaic), returned: @tiles_on(sheet).size }
}

// Brings the sheet back for another pass, or takes the next one if it's bare.
pub fn Round.lift(edit self) {
  claim @in_hand == @mosaic.top_sheet()
  claim @mosaic == old @mosaic and @flips == old @flips and @last_landing == old @last_landing

  @in_hand = @mosaic.top_sheet()
}

pub fn Landing.wrong_count(self) -> Int { @stuck.count(cell => cell.is_wrong()) }

fn glued_to(mosaic: Mosaic, sheet: Size) -> List<Glued> {
  claim every glued: Glued { result.has(glued) == glued.is_on(mosaic, sheet) }
  claim result.size == mosaic.count_on(sheet)

  var tiles = List<Glued>()
  for index, row in mosaic.rows {
    for tile in row.tiles {
      if tile.place is :paper(owner, depth) and owner == sheet {
        tiles.push(Glued { row: index, depth, color: tile.color })
      }
    }
  }

  tiles
}

pub spec fn Glued.is_on(self, mosaic: Mosaic, sheet: Size) -> Bool {
  0 <= @row < mosaic.rows.size and any tile in mosaic.rows[@row].tiles {
    tile.color == @color
      and tile.place is :paper(owner, depth)
      and owner == sheet
      and depth == @depth
  }
}

// Whether this is a true account of a flip. Each of the sheet's tiles stuck or rode back.
pub spec fn Landing.reports(self, before: Mosaic, after: Mosaic, sheet: Size) -> Bool {
  @returned == after.count_on(sheet)
    and @stuck.size + @returned == before.count_on(sheet)
    and @wrong_count() == after.misplaced_count() - before.misplaced_count()
    and every cell: Cell {
      @stuck.has(cell) == (cell.shows(after) and not cell.shows(before))
    }
}

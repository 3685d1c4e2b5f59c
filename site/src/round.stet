// One attempt at a wall: which sheet is in hand, and what its flips have done.
import ./border { Border, Cell, border_of }
import ./colors { Color }
import ./mosaic { Mosaic }
import ./score { Score }

pub data Glued { row: Int, depth: Int, color: Color }

// The cells that a flip filled, and how many tiles rode back on the paper.
pub data Landing { stuck: List<Cell>, returned: Int }

pub type Round {
  dealt: Mosaic,
  mosaic: Mosaic,
  pub readonly in_hand: Size?,
  pub readonly flips: Int = 0,
  pub readonly last_landing: Landing? = none,
}

pub fn Round.new(dealt: Mosaic) -> Round {
  Round { dealt, mosaic: dealt, in_hand: dealt.top_sheet() }
}

pub fn Round.border(self) -> Border { border_of(@mosaic) }

pub fn Round.score(self) -> Score {
  Score { tiles: border_of(@dealt).gap_count(), wrong: @border().wrong_count(), flips: @flips }
}

pub fn Round.tiles_on(self, sheet: Size) -> List<Glued> { glued_to(@mosaic, sheet) }

// A sheet's width in columns, which stays the same as its tiles come off.
pub fn Round.width_of(self, sheet: Size) -> Int {
  glued_to(@dealt, sheet).map(tile => tile.depth + 1).max() else 0
}

// Presses the sheet into the wall. It stays in hand until it's lifted, even if it's now bare.
pub fn Round.slap(edit self, hinge: Int) {
  sheet = @in_hand else return
  before = @border().cells
  @mosaic = @mosaic.flipped(sheet, hinge.floor_mod(@mosaic.columns))
  @flips += 1

  var stuck = List<Cell>()
  for i, cell in @border().cells {
    if cell != before[i] { stuck.push(cell) }
  }

  @last_landing = Landing { stuck, returned: @tiles_on(sheet).size }
}

// Brings the sheet back for another pass, or takes the next one if it's bare.
pub fn Round.lift(edit self) { @in_hand = @mosaic.top_sheet() }

pub fn Landing.wrong_count(self) -> Int { @stuck.count(cell => cell.is_wrong()) }

fn glued_to(mosaic: Mosaic, sheet: Size) -> List<Glued> {
  var tiles = List<Glued>()
  for index, row in mosaic.rows {
    for tile in row.tiles {
      if tile.place is :paper(owner, depth) and owner == sheet {
        tiles.push(Glued { row: index, depth, color: tile.color })
      }
    }
  }

  tiles
}

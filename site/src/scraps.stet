// What a player can count on when a sheet of scraps is trimmed, stated of the tiles and the width
// that the page draws. Each public function makes the round's own moves only so that its claims can
// say what they did. The page never runs this, and all of it is proved.
import ./mosaic { changes_are_counted, first_with_tiles_is_on_top }
import ./round { Glued, Paper, Round, has_tile_at }

// Until a flip ends, its paper is as wide as it was, and the tiles that ride back keep their spots.
pub fn slap_keeps_the_paper(edit round: Round, sheet: Size, hinge: Int) {
  require round.in_hand == sheet
  claim round.width_of(sheet) == (old round).width_of(sheet)
  claim every tile in round.tiles_on(sheet) { (old round).tiles_on(sheet).has(tile) }

  spec before = round
  round.slap(hinge)
  prove round.offcut_of(sheet) == before.offcut_of(sheet)
  prove every tile in round.tiles_on(sheet) {
    tile.is_on(round.mosaic, sheet, before.offcut_of(sheet))
      and tile.is_on(before.mosaic, sheet, before.offcut_of(sheet))
  }
}

// After a flip that sticks some tiles and leaves others, the sheet has a tile against its leading
// edge and one in its last column. After one that finds no room, it's just as it was.
pub fn only_scraps_are_trimmed(edit round: Round, sheet: Size, hinge: Int) {
  require round.in_hand == sheet and round.tiles_on(sheet).size > 0
  claim if 0 < round.tiles_on(sheet).size < (old round).tiles_on(sheet).size {
    round.tiles_on(sheet).any(tile => tile.depth == 0)
      and round.tiles_on(sheet).any(tile => tile.depth == round.width_of(sheet) - 1)
  }

  claim if round.tiles_on(sheet).size == (old round).tiles_on(sheet).size {
    round.tiles_on(sheet) == (old round).tiles_on(sheet)
      and round.width_of(sheet) == (old round).width_of(sheet)
  }

  spec before = round.mosaic
  proof changes_are_counted(
    before,
    sheet,
    (hinge - round.offcut_of(sheet)).floor_mod(before.columns),
  )
  round.slap(hinge)
  spec left = round.mosaic.count_on(sheet)
  proof if left > 0 { first_with_tiles_is_on_top(round.mosaic, sheet) }
  round.lift()
  proof if round.has_scraps() and round.trimmed is some(paper) {
    ends_are_drawn(round, sheet, paper)
  }
}

// A lift never adds, loses or recolors a tile. It moves all of a sheet's tiles up by the same
// number of columns, which it returns, and the sheet gets narrower by at least that many.
pub fn trim_keeps_every_tile(edit round: Round, sheet: Size) -> Int {
  require round.tiles_on(sheet).size > 0
  claim round.tiles_on(sheet).size == (old round).tiles_on(sheet).size
  claim every tile in (old round).tiles_on(sheet) {
    round.tiles_on(sheet).has(Glued { ..tile, depth: tile.depth - result })
  }

  claim result >= 0 and round.width_of(sheet) <= (old round).width_of(sheet) - result

  landed = round
  proof if round.in_hand == sheet { first_with_tiles_is_on_top(round.mosaic, sheet) }
  round.lift()
  proof if landed.in_hand == sheet and landed.has_scraps() and round.trimmed is some(paper) {
    stays_within(landed, sheet, paper)
  }

  round.offcut_of(sheet) - landed.offcut_of(sheet)
}

// A paper that's trimmed to its tiles lies within the one that held them before.
proof fn stays_within(round: Round, sheet: Size, paper: Paper) {
  require round.tiles_on(sheet).size > 0 and paper.is_trimmed_to(round.mosaic, sheet)

  spec offcut = round.offcut_of(sheet)
  claim offcut <= paper.offcut and paper.offcut + paper.width <= offcut + round.width_of(sheet)

  tile_is_drawn(round, sheet, paper.offcut)
  tile_is_drawn(round, sheet, paper.offcut + paper.width - 1)  // The last column has one too.
}

// A trimmed paper is drawn with a tile in its first column, and one in its last.
proof fn ends_are_drawn(round: Round, sheet: Size, paper: Paper) {
  require round.in_hand == sheet
    and round.trimmed == paper
    and paper.is_trimmed_to(round.mosaic, sheet)
  claim round.tiles_on(sheet).any(tile => tile.depth == 0)
  claim round.tiles_on(sheet).any(tile => tile.depth == round.width_of(sheet) - 1)

  tile_is_drawn(round, sheet, paper.offcut)
  tile_is_drawn(round, sheet, paper.offcut + paper.width - 1)  // The last column has one too.
}

proof fn tile_is_drawn(round: Round, sheet: Size, wanted: Int) {
  require has_tile_at(round.mosaic, sheet, wanted)

  spec offcut = round.offcut_of(sheet)
  claim round.tiles_on(sheet).any(tile => tile.depth == wanted - offcut)

  prove every index, row in round.mosaic.rows {
    every tile in row.tiles {
      if tile.place is :paper(owner, depth) and owner == sheet {
        glued = Glued { row: index, depth: depth - offcut, color: tile.color }
        glued.is_on(round.mosaic, sheet, offcut) and round.tiles_on(sheet).has(glued)
      }
    }
  }
}

import ./samples { design_of, sample }

// The wall, with a letter for each tile and an underscore for each gap.
fn picture(mosaic: Mosaic) -> List<Text> {
  mosaic.rows.map(row => {
    var letters = ""
    for column in 0..mosaic.columns {
      tile = row.tiles.first_where(tile => tile.place == :wall(column))
      letters.push_char(tile?.color.letter else '_')
    }

    letters
  })
}

test "cutting leaves a gap for each tile that's on a sheet" {
  expect picture(sample()) == [".__.._..", "._...__."]
}

test "flipping each sheet where it was cut restores the design" {
  half = sample().flipped(0, 1)
  expect half.top_sheet() == 1
  done = half.flipped(1, 4)
  expect picture(done) == [".rb..g..", ".y...pt."]
  expect done.top_sheet() is none
}

test "a sheet stays on top until its last tile has found room" {
  missed = sample().flipped(0, 5)
  expect picture(missed) == [".__..r..", "._...y_."]
  expect missed.top_sheet() == 0
  cleared = missed.flipped(0, 0)
  expect picture(cleared) == [".b_..r..", "._...y_."]
  expect cleared.top_sheet() == 1
}

test "a stencil that another one covers gives an empty sheet, which is skipped" {
  stencil = Stencil { hinge: 3, spans: [Span { near: 0, far: 2 }] }
  mosaic = Mosaic.cut(design_of(["rgby"]), [stencil, stencil])
  expect picture(mosaic) == ["_gb_"]
  expect mosaic.flipped(0, 3).top_sheet() is none
}

// A slow model of a round, written from the rules' words. It slides its tiles along the paper, and
// keeps a copy of everything for a peel.
import ./border { Cell }
import ./cutter
import ./levels { Level }
import ./mosaic { Mosaic }
import ./round { Glued, Round }
import ./samples { sample }

data Sheet { tiles: List<Glued>, width: Int }
data Model { columns: Int, wall: List<Cell>, sheets: List<Sheet> }

// Returns whether any tile stuck.
fn Model.flip(edit self, hinge: Int) -> Bool {
  var left = List<Glued>()
  for tile in copy @sheets[0].tiles {
    edit cell = @wall[tile.row * @columns + (hinge + tile.depth) % @columns]
    if cell.laid is none { cell.laid = tile.color } else { left.push(tile) }
  }

  if left == @sheets[0].tiles { return false }
  @sheets[0].tiles = left
  if left.is_empty() { _ = @sheets.remove(0) } else { @sheets[0].trim() }
  true
}

fn Sheet.trim(edit self) {
  while not @tiles.any(tile => tile.depth == 0) {
    for edit tile in @tiles { tile.depth -= 1 }

    @width -= 1
  }

  while not @tiles.any(tile => tile.depth == @width - 1) { @width -= 1 }
}

fn drawn(round: Round) -> Model {
  sheets = List.filled_by(round.dealt.homes.size, sheet => Sheet {
    tiles: round.tiles_on(sheet),
    width: round.width_of(sheet),
  })

  Model {
    columns: round.dealt.columns,
    wall: round.border().cells,
    sheets: sheets[(round.in_hand else sheets.size)..],
  }
}

// A flip is aimed by how far it is from the joint where its sheet was cut.
type Offset = Int where -8 <= it <= 8
type Step = flip(Offset) | peel

fn compare(dealt: Mosaic, steps: [Step]) {
  var round = Round(dealt), model = drawn(round), undo: Model? = none, peels = 0
  for step in steps {
    match step {
      :flip(offset) => {
        sheet = round.in_hand else continue
        hinge = dealt.homes[sheet] + dealt.columns + offset
        before = copy model
        if model.flip(hinge) {
          undo = if peels < 3 { before } else { none }
        }

        round.slap(hinge)
        expect round.width_of(sheet) == before.sheets[0].width
        expect round.tiles_on(sheet).all(tile => before.sheets[0].tiles.has(tile))
        round.lift()
      }
      :peel => {
        round.peel()
        model = undo.take() else continue
        peels += 1
      }
    }

    expect drawn(round) == model
  }
}

test "a small wall is flipped, trimmed and peeled as the model is" (steps: List<Step>) {
  compare(sample(), steps)
}

test "a real wall is flipped, trimmed and peeled as the model is" (
  level: Level,
  seed: Int,
  steps: List<Step>,
) {
  set_time_limit(120s)
  compare(cutter.deal(level, seed), steps)
}

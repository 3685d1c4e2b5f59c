import ./samples { sample }

// How many tiles stuck in the last flip, how many of those were wrong, and how many rode back.
fn outcome(round: Round) -> (Int, Int, Int)? {
  :flipped(report) = try round.last_move else return none
  (report.stuck.size, report.wrong_count(), report.returned)
}

test "a bare sheet is changed for the next once it's lifted" {
  var round = Round(sample())
  round.slap(1)
  expect outcome(round) == (3, 0, 0) and round.in_hand == 0
  round.lift()
  expect round.in_hand == 1
  round.slap(4)
  round.lift()
  expect round.in_hand is none
  round.slap(0)
  expect round.score() == Score { tiles: 6, wrong: 0, flips: 2 } and round.border().gap_count() == 0
}

test "a sheet that's flipped into another's gap keeps the tile that didn't fit" {
  var round = Round(sample())
  round.slap(5)
  round.lift()
  expect outcome(round) == (2, 2, 1) and round.in_hand == 0
  expect round.tiles_on(0) == [Glued { row: 0, depth: 0, color: :blue }]
  expect round.border().wrong_count() == 2
}

test "the paper keeps its width when its last column comes off, until it's lifted" {
  var round = Round(sample())
  round.slap(0)
  expect outcome(round) == (1, 1, 2) and round.width_of(0) == 2
  round.lift()
  expect round.width_of(0) == 1
}

test "a hinge on a later pass is the same hinge" {
  var round = Round(sample())
  round.slap(17)
  expect outcome(round) == (3, 0, 0)
}

fn flip(edit round: Round, hinge: Int) {
  round.slap(hinge)
  round.lift()
}

test "a peel brings back the sheet that was put away, and a second one is free" {
  var round = Round(sample())
  flip(edit round, 1)
  expect round.in_hand == 1 and round.wet_cells().size == 3
  for _ in 0..2 { round.peel() }

  expect round.mosaic == sample() and round.in_hand == 0
  expect (round.flips, round.peels_left()) == (1, 2) and round.last_move == some(:peeled(3))
}

test "wet tiles set when a later flip sticks a tile, and not when it finds no room" {
  var round = Round(sample())
  flip(edit round, 5)
  first = round.mosaic
  flip(edit round, 6)
  expect outcome(round) == (0, 0, 1) and round.wet_cells().size == 2
  flip(edit round, 1)
  expect round.wet_cells().size == 1
  round.peel()
  expect round.mosaic == first and round.border().wrong_count() == 2
}

test "with no peels left, tiles set as they land" {
  var round = Round(sample())
  for _ in 0..4 {
    flip(edit round, 5)
    round.peel()
  }

  expect round.peels == 3 and round.wet_cells().is_empty() and round.border().gap_count() == 4
}

type Joint = Int where 0 <= it < 8
type Step = flip(Joint) | peel

// The model keeps a picture of how things stood before the flip whose tiles are wet.
test "a peel undoes the last flip that stuck a tile, three times a game" (steps: List<Step>) {
  var round = Round(sample()), undo: Round? = none, peels = 0
  for step in steps {
    before = copy round
    match step {
      :flip(joint) => {
        flip(edit round, joint)
        if round.border() != before.border() {
          undo = if peels < 3 { before } else { none }
        }
      }
      :peel => {
        round.peel()
        if undo is not none { peels += 1 }
        wanted = undo.take() else before
        expect round.mosaic == wanted.mosaic and round.in_hand == wanted.in_hand
        expect round.flips == before.flips
      }
    }

    dry_cells = (undo else round).border().cells
    expect round.wet_cells() == round.border().cells.filter(cell => not dry_cells.has(cell))
    expect round.peels == peels
  }
}

test "a border waits only if its last flip laid a wrong tile, and a peel is left" {
  peels = each(0..=3)
  var round = Round(sample())
  for _ in 0..peels {
    flip(edit round, 1)
    round.peel()
  }

  for hinge in [5, 1, 0, 5, 2] { flip(edit round, hinge) }

  expect round.in_hand is none and round.is_waiting() == (peels < 3)
  round.let_set()
  round.peel()
  expect round.is_finished() and not round.is_waiting() and round.peels == peels
}

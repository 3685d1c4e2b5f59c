import ./samples { sample }

// How many tiles stuck in the last flip, how many of those were wrong, and how many rode back.
fn outcome(round: Round) -> (Int, Int, Int)? {
  landing = try round.last_landing
  (landing.stuck.size, landing.wrong_count(), landing.returned)
}

test "a bare sheet is changed for the next once it's lifted" {
  var round = Round(sample())
  round.slap(1)
  expect outcome(round) == (3, 0, 0) and round.in_hand == 0
  round.lift()
  expect round.in_hand == 1
  round.slap(4)
  round.lift()
  expect round.in_hand is none
  round.slap(0)
  expect round.score() == Score { tiles: 6, wrong: 0, flips: 2 } and round.border().gap_count() == 0
}

test "a sheet that's flipped into another's gap keeps the tile that didn't fit" {
  var round = Round(sample())
  round.slap(5)
  round.lift()
  expect outcome(round) == (2, 2, 1) and round.in_hand == 0
  expect round.tiles_on(0) == [Glued { row: 0, depth: 1, color: :blue }]
  expect round.border().wrong_count() == 2
}

test "the paper keeps its width when its last column comes off" {
  var round = Round(sample())
  round.slap(0)
  expect outcome(round) == (1, 1, 2) and round.width_of(0) == 2
}

test "a hinge on a later pass is the same hinge" {
  var round = Round(sample())
  round.slap(17)
  expect outcome(round) == (3, 0, 0)
}

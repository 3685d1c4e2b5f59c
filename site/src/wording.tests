import ./border { Cell }

test "a single tile is reported in the singular" {
  cell = Cell { row: 0, column: 0, wanted: :red, laid: :blue }
  expect describe_flip(FlipReport { stuck: [cell], returned: 1 })
    == "1 tile stuck, 1 wrong. 1 rides back."
  expect describe_peel(1, 1) == "1 tile peeled off. 1 peel left."
}

test "one wrong tile is enough to be owned up to" {
  expect describe_score(Score { tiles: 240, wrong: 1, flips: 8 })
    == "99% right, in 8 flips. The wall keeps 1 wrong tile for all to see."
}

test "a score gives its peels" {
  expect describe_score(Score { tiles: 108, wrong: 0, flips: 5, peels: 1 })
    == "All 108 tiles are right, in 5 flips and 1 peel."
  expect describe_score(Score { tiles: 108, wrong: 2, flips: 9, peels: 3 })
    == "98% right, in 9 flips and 3 peels. The wall keeps 2 wrong tiles for all to see."
}

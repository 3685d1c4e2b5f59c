import ./border { Cell }

test "a single tile is reported in the singular" {
  cell = Cell { row: 0, column: 0, wanted: :red, laid: :blue }
  expect describe_landing(Landing { stuck: [cell], returned: 1 })
    == "1 tile stuck, 1 wrong. 1 rides back."
}

test "one wrong tile is enough to be owned up to" {
  expect describe_score(Score { tiles: 240, wrong: 1, flips: 8 })
    == "99% right, in 8 flips. The wall keeps 1 wrong tile for all to see."
}

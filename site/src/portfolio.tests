// The gallery goes by the score, so these all have the design's own tiles.
fn work_on(level: Level, wrong: Size, flips: Int = 9) -> Work {
  tiles = designs.design(level).rows.flat_map(colors => colors)
  Work { level, score: Score { tiles: 100, wrong, flips }, tiles }
}

test "a tie keeps the border that was there first" {
  first = work_on(:athens, 4)
  var portfolio = Portfolio {}
  portfolio.offer(first)
  portfolio.offer(Work { ..first, tiles: first.tiles.reversed() })
  expect portfolio.works == [first]
  portfolio.offer(work_on(:athens, 4, flips: 8))
  expect portfolio.works == [work_on(:athens, 4, flips: 8)]
}

test "the game opens on the first unfinished wall, and then on the first with the fewest stars" {
  var portfolio = Portfolio {}
  for level in Level.all {
    expect portfolio.next_level() == level
    portfolio.offer(work_on(level, if level is :pompeii | :ravenna { 20 } else { 5 }))
  }

  expect portfolio.next_level() == :pompeii
}

test "a save with too few tiles doesn't keep out a real border, however well it scored" {
  var portfolio = Portfolio { works: [Work { ..work_on(:ostia, 0), tiles: [:red] }] }
  expect portfolio.best(:ostia) is none
  portfolio.offer(work_on(:ostia, 50))
  expect portfolio.best(:ostia) == work_on(:ostia, 50)
}

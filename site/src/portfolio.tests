import ./cutter

// A border whose first tiles are wrong.
fn work_on(level: Level, wrong: Size, flips: Int = 9) -> Work {
  var tiles = designs.design(level).rows.flat_map(colors => colors)
  for i in 0..wrong {
    tiles[i] = if tiles[i] == :red { :blue } else { :red }
  }

  Work { level, score: Score { tiles: 100, wrong, flips }, tiles }
}

test "a tie keeps the border that was there first" {
  first = work_on(:athens, 4)
  var portfolio = Portfolio {}
  portfolio.offer(first)
  var second = copy first
  second.tiles[0] = :green
  portfolio.offer(second)
  expect portfolio.works == [first]
  portfolio.offer(work_on(:athens, 4, flips: 8))
  expect portfolio.works == [work_on(:athens, 4, flips: 8)]
}

test "the game opens on the first unfinished wall, and then on the first with the fewest stars" {
  var portfolio = Portfolio {}
  for level in Level.all {
    expect portfolio.next_level() == level
    portfolio.offer(work_on(level, if level is :pompeii | :ravenna { 20 } else { 5 }))
  }

  expect portfolio.next_level() == :pompeii
}

test "a save with too few tiles doesn't keep out a real border, however well it scored" {
  var portfolio = Portfolio { works: [Work { ..work_on(:ostia, 0), tiles: [:red] }] }
  expect portfolio.best(:ostia) is none
  portfolio.offer(work_on(:ostia, 50))
  expect portfolio.best(:ostia) == work_on(:ostia, 50)
}

// The proofs are about calls that return, so this shows that they do on the real walls.
test "a botched game ends on every wall, and hangs in the gallery as it was finished" {
  level = Level.all[each(0..8)]
  var round = Round(cutter.deal(level, 1))
  while round.in_hand is not none {
    round.slap(7 * round.flips)
    round.lift()
  }

  round.let_set()
  var portfolio = Portfolio {}
  portfolio.offer(Work(level, round))
  work = portfolio.best(level) else panic("it wasn't kept")
  expect work.border() == round.border()

  design = designs.design(level).rows.flat_map(colors => colors)
  var wrong = 0
  for i, color in work.tiles {
    if color != design[i] { wrong += 1 }
  }

  expect wrong > 0 and work.score.wrong == wrong
}

// Carthage's sheets hold from 150 to 180 tiles, depending on the cut.
test "two stars beat one, even if the one has fewer wrong tiles" {
  two = Work { ..work_on(:carthage, 18), score: Score { tiles: 180, wrong: 18, flips: 9 } }
  one = Work { ..work_on(:carthage, 16), score: Score { tiles: 150, wrong: 16, flips: 9 } }
  expect two.score.stars() == 2 and one.score.stars() == 1

  var portfolio = Portfolio {}
  for work in each([two, one], [one, two]) { portfolio.offer(work) }
  expect portfolio.best(:carthage)?.score == two.score
}
